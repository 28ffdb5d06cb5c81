Start: 9,511 pieces on 3 nodes, 2,094 of them garbage.
Budget: 400 bytes a round.

round            live  bytes sent   discarded     garbage      missed  filters
1               7,550         400           0       2,149       2,084  1 sent (1 partial)
  node 0        4,195         400           0       1,193       1,156  1 sent (1 partial)
  node 1        2,510           0           0         711         691  0 sent
  node 2          845           0           0         245         237  0 sent
2               7,742         400         272       1,943       1,870  1 sent (1 partial), 1 accepted
  node 0        4,301         400         272         960         917  1 sent (1 partial), 1 accepted
  node 1        2,576           0           0         731         709  0 sent
  node 2          865           0           0         252         244  0 sent
3               7,909         400           0       2,017       1,938  1 sent, 1 misaddressed
  node 0        4,392           0           0         999         957  0 sent
  node 1        2,629         400           0         755         730  1 sent
  node 2          888           0           0         263         251  0 sent, 1 misaddressed
4               8,152         400         287       1,775       1,730  1 sent, 1 accepted
  node 0        4,531           0           0       1,024         999  0 sent
  node 1        2,707         400         287         485         468  1 sent, 1 accepted
  node 2          914           0           0         266         263  0 sent
5               8,338         400           0       1,841       1,775  2 sent (1 partial), 1 damaged
  node 0        4,632         178           0       1,059       1,024  1 sent (1 partial)
  node 1        2,769           0           0         507         485  0 sent
  node 2          937         222           0         275         266  1 sent, 1 damaged
6               8,519         400           0       1,914       1,841  2 sent (1 partial), 1 damaged
  node 0        4,735         173           0       1,106       1,059  1 sent (1 partial)
  node 1        2,825           0           0         527         507  0 sent
  node 2          959         227           0         281         275  1 sent, 1 damaged
7               8,672         400         139       1,827       1,767  2 sent (1 partial), 1 accepted, 1 damaged
  node 0        4,810         171           0       1,143       1,104  1 sent (1 partial), 1 damaged
  node 1        2,887           0           0         539         523  0 sent
  node 2          975         229         139         145         140  1 sent, 1 accepted
8               8,860         400         243       1,644       1,580  1 sent (1 partial), 1 accepted
  node 0        4,913         400         243         933         897  1 sent (1 partial), 1 accepted
  node 1        2,956           0           0         561         538  0 sent
  node 2          991           0           0         150         145  0 sent
9               9,035         400         209       1,476       1,432  1 sent (1 partial), 1 accepted
  node 0        5,016         400         209         748         722  1 sent (1 partial), 1 accepted
  node 1        3,009           0           0         576         560  0 sent
  node 2        1,010           0           0         152         150  0 sent
10              9,259         400         164       1,364       1,311  1 sent (1 partial), 1 accepted
  node 0        5,157         400         164         615         584  1 sent (1 partial), 1 accepted
  node 1        3,080           0           0         592         575  0 sent
  node 2        1,022           0           0         157         152  0 sent
11              9,423         400           0       1,465       1,363  1 sent (1 partial), 1 damaged
  node 0        5,248           0           0         672         615  0 sent
  node 1        3,124         400           0         632         591  1 sent (1 partial), 1 damaged
  node 2        1,051           0           0         161         157  0 sent
12              9,625         400           0       1,523       1,460  1 sent (1 partial), 1 misaddressed
  node 0        5,341           0           0         709         668  0 sent
  node 1        3,197         400           0         649         631  1 sent (1 partial)
  node 2        1,087           0           0         165         161  0 sent, 1 misaddressed
13              9,815         400           0       1,585       1,512  1 sent (1 partial), 1 misaddressed
  node 0        5,446           0           0         742         705  0 sent
  node 1        3,261         400           0         669         643  1 sent (1 partial)
  node 2        1,108           0           0         174         164  0 sent, 1 misaddressed
14              9,970         400         221       1,448       1,364  1 sent (1 partial), 1 accepted
  node 0        5,523           0           0         782         742  0 sent
  node 1        3,324         400         221         476         448  1 sent (1 partial), 1 accepted
  node 2        1,123           0           0         190         174  0 sent
15             10,170         400           0       1,513       1,437  1 sent (1 partial)
  node 0        5,637           0           0         818         774  0 sent
  node 1        3,386         400           0         497         474  1 sent (1 partial)
  node 2        1,147           0           0         198         189  0 sent
16             10,370         400         148       1,396       1,364  1 sent (1 partial), 1 accepted
  node 0        5,750           0           0         833         817  0 sent
  node 1        3,450         400         148         358         349  1 sent (1 partial), 1 accepted
  node 2        1,170           0           0         205         198  0 sent
17             10,551         400           0       1,461       1,396  1 sent, 1 misaddressed
  node 0        5,854           0           0         871         833  0 sent, 1 misaddressed
  node 1        3,515           0           0         379         358  0 sent
  node 2        1,182         400           0         211         205  1 sent
18             10,738         400         153       1,369       1,305  1 sent, 1 accepted
  node 0        5,961           0           0         906         868  0 sent
  node 1        3,568           0           0         402         379  0 sent
  node 2        1,209         400         153          61          58  1 sent, 1 accepted
19             10,917         400         160       1,255       1,208  1 sent (1 partial), 1 accepted
  node 0        6,068         400         160         772         746  1 sent (1 partial), 1 accepted
  node 1        3,626           0           0         416         401  0 sent
  node 2        1,223           0           0          67          61  0 sent
20             11,118         400         116       1,202       1,138  1 sent (1 partial), 1 accepted
  node 0        6,188           0           0         806         771  0 sent
  node 1        3,687         400         116         320         300  1 sent (1 partial), 1 accepted
  node 2        1,243           0           0          76          67  0 sent

No live piece was discarded.
