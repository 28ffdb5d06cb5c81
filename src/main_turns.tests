// Whole runs in which nodes have their turns at the budget, in rounds 10, 20, 30 and so on.
import server/scenarios { run_command }
import ./helpers { busy_days, on }
import ./main { expect_report, with_tool }

test "a busy draft doesn't keep another node from its turn" with scenarios {
  expect_report(
    "--history history.txt --nodes 2 --rounds 21 --budget 60 --faults 0 --list",
    history: """
      0s upload city a{on(0, 8)}
      0s upload city b{on(1, 8)}
      0s upload ann plan{on(0, 6)}
      0s upload bob junk{on(1, 3)}
      0s withdraw ann
      0s withdraw bob
      {busy_days(21, 1)}
      """,
    report: """
      Start: 25 pieces on 2 nodes, 9 of them garbage.
      Budget: 60 bytes a round.

      round            live  bytes sent   discarded     garbage      missed  filters
      1                  16          60           0           9           3  1 sent, 1 accepted
      2                  16          60           0           9           3  1 sent, 1 accepted
      3                  16          60           0           9           3  1 sent, 1 accepted
      4                  16          60           0           9           3  1 sent, 1 accepted
      5                  16          60           0           9           3  1 sent, 1 accepted
      6                  16          60           0           9           3  1 sent, 1 accepted
      7                  16          60           0           9           3  1 sent, 1 accepted
      8                  16          60           0           9           3  1 sent, 1 accepted
      9                  16          60           0           9           3  1 sent, 1 accepted
      10                 16          60           0           9           3  1 sent, 1 accepted
      11                 16          60           0           9           3  1 sent, 1 accepted
      12                 16          60           0           9           3  1 sent, 1 accepted
      13                 16          60           0           9           3  1 sent, 1 accepted
      14                 16          60           0           9           3  1 sent, 1 accepted
      15                 16          60           0           9           3  1 sent, 1 accepted
      16                 16          60           0           9           3  1 sent, 1 accepted
      17                 16          60           0           9           3  1 sent, 1 accepted
      18                 16          60           0           9           3  1 sent, 1 accepted
      19                 16          60           0           9           3  1 sent, 1 accepted
      20                 16          60           3           6           0  1 sent, 1 accepted
        discarded: junk piece 1, node 1
        discarded: junk piece 2, node 1
        discarded: junk piece 3, node 1
      21                 16          60           0           6           0  1 sent, 1 accepted

      Left: plan piece 1, node 0
      Left: plan piece 2, node 0
      Left: plan piece 3, node 0
      Left: plan piece 4, node 0
      Left: plan piece 5, node 0
      Left: plan piece 6, node 0
      No live piece was discarded.
      """,
  )
}

test "turns pass over a node with no garbage, and wrap round" with scenarios {
  expect_report(
    "--history history.txt --nodes 4 --rounds 40 --budget 70 --faults 0",
    history: """
      0s upload city a{on(0, 200)}
      0s upload city b{on(1, 9)}
      0s upload city c{on(2, 100)}
      0s upload city d{on(3, 90)}
      0s upload ann plan{on(2, 60)}
      0s upload bob junk{on(0, 12)}{on(3, 5)}
      0s withdraw ann
      0s withdraw bob
      {busy_days(40, 7)}
      """,
    report: """
      Start: 476 pieces on 4 nodes, 77 of them garbage.
      Budget: 70 bytes a round.

      round            live  bytes sent   discarded     garbage      missed  filters
      1                 399          70          21          77          17  1 sent, 1 accepted
      2                 399          70          22          77          17  1 sent, 1 accepted
      3                 399          70          21          77          17  1 sent, 1 accepted
      4                 399          70          22          77          17  1 sent, 1 accepted
      5                 399          70          24          77          17  1 sent, 1 accepted
      6                 399          70          21          77          17  1 sent, 1 accepted
      7                 399          70          22          77          17  1 sent, 1 accepted
      8                 399          70          17          77          17  1 sent, 1 accepted
      9                 399          70          23          77          17  1 sent, 1 accepted
      10                399          70           1          76          16  1 sent (1 partial), 1 accepted
      11                399          70          23          76          16  1 sent, 1 accepted
      12                399          70          23          76          16  1 sent, 1 accepted
      13                399          70          20          76          16  1 sent, 1 accepted
      14                399          70          26          76          16  1 sent, 1 accepted
      15                399          70          23          76          16  1 sent, 1 accepted
      16                399          70          26          76          16  1 sent, 1 accepted
      17                399          70          19          76          16  1 sent, 1 accepted
      18                399          70          22          76          16  1 sent, 1 accepted
      19                399          70          22          76          16  1 sent, 1 accepted
      20                399          70          23          76          16  1 sent, 1 accepted
      21                399          70          22          76          16  1 sent, 1 accepted
      22                399          70          27          76          16  1 sent, 1 accepted
      23                399          70          17          76          16  1 sent, 1 accepted
      24                399          70          21          76          16  1 sent, 1 accepted
      25                399          70          21          76          16  1 sent, 1 accepted
      26                399          70          24          76          16  1 sent, 1 accepted
      27                399          70          20          76          16  1 sent, 1 accepted
      28                399          70          14          76          16  1 sent, 1 accepted
      29                399          70          25          76          16  1 sent, 1 accepted
      30                399          70           3          73          13  1 sent, 1 accepted
      31                399          70          23          73          13  1 sent, 1 accepted
      32                399          70          22          73          13  1 sent, 1 accepted
      33                399          70          24          73          13  1 sent, 1 accepted
      34                399          70          23          73          13  1 sent, 1 accepted
      35                399          70          21          73          13  1 sent, 1 accepted
      36                399          70          22          73          13  1 sent, 1 accepted
      37                399          70          19          73          13  1 sent, 1 accepted
      38                399          70          21          73          13  1 sent, 1 accepted
      39                399          70          21          73          13  1 sent, 1 accepted
      40                399          70           3          70          10  1 sent (1 partial), 1 accepted

      No live piece was discarded.
      """,
  )
}

test "a made-up city's nodes have turns too" with scenarios {
  expect_report(
    "--nodes 3 --submissions 1500 --activity 40 --rounds 20 "
      + "--budget 400 --faults 30 --by-node",
    report: """
      Start: 9,511 pieces on 3 nodes, 2,094 of them garbage.
      Budget: 400 bytes a round.

      round            live  bytes sent   discarded     garbage      missed  filters
      1               7,550         400           0       2,149       2,084  1 sent (1 partial)
        node 0        4,195         400           0       1,193       1,156  1 sent (1 partial)
        node 1        2,510           0           0         711         691  0 sent
        node 2          845           0           0         245         237  0 sent
      2               7,742         400         272       1,943       1,870  1 sent (1 partial), 1 accepted
        node 0        4,301         400         272         960         917  1 sent (1 partial), 1 accepted
        node 1        2,576           0           0         731         709  0 sent
        node 2          865           0           0         252         244  0 sent
      3               7,909         400           0       2,017       1,938  1 sent, 1 misaddressed
        node 0        4,392           0           0         999         957  0 sent
        node 1        2,629         400           0         755         730  1 sent
        node 2          888           0           0         263         251  0 sent, 1 misaddressed
      4               8,152         400         287       1,775       1,730  1 sent, 1 accepted
        node 0        4,531           0           0       1,024         999  0 sent
        node 1        2,707         400         287         485         468  1 sent, 1 accepted
        node 2          914           0           0         266         263  0 sent
      5               8,338         400           0       1,841       1,775  2 sent (1 partial), 1 damaged
        node 0        4,632         178           0       1,059       1,024  1 sent (1 partial)
        node 1        2,769           0           0         507         485  0 sent
        node 2          937         222           0         275         266  1 sent, 1 damaged
      6               8,519         400           0       1,914       1,841  2 sent (1 partial), 1 damaged
        node 0        4,735         173           0       1,106       1,059  1 sent (1 partial)
        node 1        2,825           0           0         527         507  0 sent
        node 2          959         227           0         281         275  1 sent, 1 damaged
      7               8,672         400         139       1,827       1,767  2 sent (1 partial), 1 accepted, 1 damaged
        node 0        4,810         171           0       1,143       1,104  1 sent (1 partial), 1 damaged
        node 1        2,887           0           0         539         523  0 sent
        node 2          975         229         139         145         140  1 sent, 1 accepted
      8               8,860         400         243       1,644       1,580  1 sent (1 partial), 1 accepted
        node 0        4,913         400         243         933         897  1 sent (1 partial), 1 accepted
        node 1        2,956           0           0         561         538  0 sent
        node 2          991           0           0         150         145  0 sent
      9               9,035         400         209       1,476       1,432  1 sent (1 partial), 1 accepted
        node 0        5,016         400         209         748         722  1 sent (1 partial), 1 accepted
        node 1        3,009           0           0         576         560  0 sent
        node 2        1,010           0           0         152         150  0 sent
      10              9,259         400         164       1,364       1,311  1 sent (1 partial), 1 accepted
        node 0        5,157         400         164         615         584  1 sent (1 partial), 1 accepted
        node 1        3,080           0           0         592         575  0 sent
        node 2        1,022           0           0         157         152  0 sent
      11              9,423         400           0       1,465       1,363  1 sent (1 partial), 1 damaged
        node 0        5,248           0           0         672         615  0 sent
        node 1        3,124         400           0         632         591  1 sent (1 partial), 1 damaged
        node 2        1,051           0           0         161         157  0 sent
      12              9,625         400           0       1,523       1,460  1 sent (1 partial), 1 misaddressed
        node 0        5,341           0           0         709         668  0 sent
        node 1        3,197         400           0         649         631  1 sent (1 partial)
        node 2        1,087           0           0         165         161  0 sent, 1 misaddressed
      13              9,815         400           0       1,585       1,512  1 sent (1 partial), 1 misaddressed
        node 0        5,446           0           0         742         705  0 sent
        node 1        3,261         400           0         669         643  1 sent (1 partial)
        node 2        1,108           0           0         174         164  0 sent, 1 misaddressed
      14              9,970         400         221       1,448       1,364  1 sent (1 partial), 1 accepted
        node 0        5,523           0           0         782         742  0 sent
        node 1        3,324         400         221         476         448  1 sent (1 partial), 1 accepted
        node 2        1,123           0           0         190         174  0 sent
      15             10,170         400           0       1,513       1,437  1 sent (1 partial)
        node 0        5,637           0           0         818         774  0 sent
        node 1        3,386         400           0         497         474  1 sent (1 partial)
        node 2        1,147           0           0         198         189  0 sent
      16             10,370         400         148       1,396       1,364  1 sent (1 partial), 1 accepted
        node 0        5,750           0           0         833         817  0 sent
        node 1        3,450         400         148         358         349  1 sent (1 partial), 1 accepted
        node 2        1,170           0           0         205         198  0 sent
      17             10,551         400           0       1,461       1,396  1 sent, 1 misaddressed
        node 0        5,854           0           0         871         833  0 sent, 1 misaddressed
        node 1        3,515           0           0         379         358  0 sent
        node 2        1,182         400           0         211         205  1 sent
      18             10,738         400         153       1,369       1,305  1 sent, 1 accepted
        node 0        5,961           0           0         906         868  0 sent
        node 1        3,568           0           0         402         379  0 sent
        node 2        1,209         400         153          61          58  1 sent, 1 accepted
      19             10,917         400         160       1,255       1,208  1 sent (1 partial), 1 accepted
        node 0        6,068         400         160         772         746  1 sent (1 partial), 1 accepted
        node 1        3,626           0           0         416         401  0 sent
        node 2        1,223           0           0          67          61  0 sent
      20             11,118         400         116       1,202       1,138  1 sent (1 partial), 1 accepted
        node 0        6,188           0           0         806         771  0 sent
        node 1        3,687         400         116         320         300  1 sent (1 partial), 1 accepted
        node 2        1,243           0           0          76          67  0 sent

      No live piece was discarded.
      """,
  )
}

test "in a year of Ann's busy draft, Bob's node gets 18 filters and is cleaned" with scenarios {
  with_tool(() => {
    arguments = "--history - --nodes 2 --rounds 365 --budget 2K --faults 0 --by-node --list"
    input = """
      0s upload city a{on(0, 20_000)}
      0s upload city b{on(1, 20_000)}
      0s upload ann plan{on(0, 300)}
      0s upload bob junk{on(1, 200)}
      0s withdraw ann
      0s withdraw bob
      {busy_days(365, 1)}
      """
    stdout = run_command(arguments, input: input).stdout
    expect stdout.lines().count(line => line.starts_with("  node 1") and line.contains("1 sent"))
      == 18
    expect stdout.count("Left: junk") < 5
  })
}
