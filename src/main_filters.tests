// Whole runs that show which filters a budget buys, and what those leave.
import server/scenarios { run_command, write_file }
import ./main { expect_report, with_tool }

test "a budget under 50 sends nothing" with scenarios {
  expect_report(
    "--nodes 1 --submissions 52 --activity 0 --rounds 2 --budget 49 --faults 0",
    report: """
      Start: 316 pieces on 1 node, 76 of them garbage.
      Budget: 49 bytes a round.

      round            live  bytes sent   discarded     garbage      missed  filters
      1                 240           0           0          76          76  0 sent
      2                 240           0           0          76          76  0 sent

      No live piece was discarded.
      """,
  )
}

test "a small budget isn't spent where there's no garbage" with scenarios {
  expect_report("--submissions 2000 --withdrawn 0 --rounds 2 --budget 60", report: """
    Start: 12,585 pieces on 8 nodes, 0 of them garbage.
    Budget: 60 bytes a round.

    round            live  bytes sent   discarded     garbage      missed  filters
    1              18,717           0           0           0           0  0 sent
    2              25,190           0           0           0           0  0 sent

    No live piece was discarded.
    """)
}

test "whole filters share a budget among busy nodes" with scenarios {
  expect_report(
    "--nodes 3 --submissions 2000 --activity 100 --rounds 3 "
      + "--budget 6000 --faults 0 --by-node",
    report: """
      Start: 12,585 pieces on 3 nodes, 2,854 of them garbage.
      Budget: 6,000 bytes a round.

      round            live  bytes sent   discarded     garbage      missed  filters
      1              10,170       6,000       2,564         464         276  3 sent, 3 accepted
        node 0        5,637       3,320       1,443         247         146  1 sent, 1 accepted
        node 1        3,386       1,968         836         165         105  1 sent, 1 accepted
        node 2        1,147         712         285          52          25  1 sent, 1 accepted
      2              10,654       6,000         412         174          52  3 sent, 3 accepted
        node 0        5,906       3,232         215         102          32  1 sent, 1 accepted
        node 1        3,549       2,063         152          52          13  1 sent, 1 accepted
        node 2        1,199         705          45          20           7  1 sent, 1 accepted
      3              11,118       6,000         157         165          15  3 sent, 3 accepted
        node 0        6,188       3,371          92          91           8  1 sent, 1 accepted
        node 1        3,687       1,936          47          54           5  1 sent, 1 accepted
        node 2        1,243         693          18          20           2  1 sent, 1 accepted

      No live piece was discarded.
      """,
  )
}

test "a table with exactly a bit for each marked piece covers the whole node" with scenarios {
  expect_report(
    "--nodes 1 --submissions 52 --activity 0 --rounds 3 --budget 79 --faults 0",
    report: """
      Start: 316 pieces on 1 node, 76 of them garbage.
      Budget: 79 bytes a round.

      round            live  bytes sent   discarded     garbage      missed  filters
      1                 240          79          23          53          53  1 sent, 1 accepted
      2                 240          79          26          27          27  1 sent, 1 accepted
      3                 240          79          10          17          17  1 sent, 1 accepted

      No live piece was discarded.
      """,
  )
}

test "a table with a byte less is partial, whatever becomes of it" with scenarios {
  expect_report(
    "--nodes 1 --submissions 52 --activity 0 --rounds 6 --budget 78 --faults 100",
    report: """
      Start: 316 pieces on 1 node, 76 of them garbage.
      Budget: 78 bytes a round.

      round            live  bytes sent   discarded     garbage      missed  filters
      1                 240          78           0          76          76  1 sent (1 partial)
      2                 240          78           0          76          76  1 sent (1 partial), 1 damaged
      3                 240          78           0          76          76  1 sent (1 partial), 1 damaged
      4                 240          78           0          76          76  1 sent (1 partial), 1 damaged
      5                 240          78           0          76          76  1 sent (1 partial)
      6                 240          78           0          76          76  1 sent (1 partial), 1 damaged

      No live piece was discarded.
      """,
  )
}

test "two marked pieces too many make a filter partial, in a node's row too" with scenarios {
  expect_report(
    "--nodes 1 --submissions 53 --activity 0 --rounds 2 --budget 79 --faults 100 --by-node",
    report: """
      Start: 318 pieces on 1 node, 76 of them garbage.
      Budget: 79 bytes a round.

      round            live  bytes sent   discarded     garbage      missed  filters
      1                 242          79           0          76          76  1 sent (1 partial)
        node 0          242          79           0          76          76  1 sent (1 partial)
      2                 242          79           0          76          76  1 sent (1 partial), 1 damaged
        node 0          242          79           0          76          76  1 sent (1 partial), 1 damaged

      No live piece was discarded.
      """,
  )
}

test "the smallest filter is partial, and deletes nothing if it's mishandled" with scenarios {
  expect_report(
    "--nodes 1 --submissions 5000 --activity 200 --rounds 5 "
      + "--budget 50 --faults 100 --seed 7 --clock-error 21600s",
    report: """
      Start: 31,412 pieces on 1 node, 6,991 of them garbage.
      Budget: 50 bytes a round.

      round            live  bytes sent   discarded     garbage      missed  filters
      1              25,347          50           0       7,366       6,959  1 sent (1 partial)
      2              26,414          50           0       7,589       7,337  1 sent (1 partial), 1 damaged
      3              27,348          50           0       7,862       7,553  1 sent (1 partial)
      4              28,216          50           0       8,209       7,840  1 sent (1 partial)
      5              29,248          50           0       8,449       8,205  1 sent (1 partial)

      No live piece was discarded.
      """,
  )
}

test "with --faults 100, even a lone node gets no filter properly" with scenarios {
  with_tool(() => {
    result = run_command("--nodes 1 --faults 100 --submissions 50 --activity 0 --rounds 30")
    expect result.stdout.contains("1 sent") and not result.stdout.contains("accepted")
  })
}

test "the largest seed meets every kind of refusal on a faulty network" with scenarios {
  expect_report(
    "--nodes 3 --submissions 400 --activity 45 --withdrawn 60 --rounds 4 "
      + "--budget 600 --faults 60 --seed 18446744073709551615 --by-node",
    report: """
      Start: 2,527 pieces on 3 nodes, 1,443 of them garbage.
      Budget: 600 bytes a round.

      round            live  bytes sent   discarded     garbage      missed  filters
      1               1,173         600           0       1,660       1,427  3 sent, 2 damaged
        node 0          624         319           0         913         797  1 sent, 1 damaged
        node 1          403         205           0         564         474  1 sent
        node 2          146          76           0         183         156  1 sent, 1 damaged
      2               1,315         600         457       1,360       1,187  3 sent, 1 accepted, 1 damaged
        node 0          708         307           0         987         903  1 sent
        node 1          443         217         457         173         103  1 sent, 1 accepted
        node 2          164          76           0         200         181  1 sent, 1 damaged
      3               1,407         600         878         680         461  2 sent, 1 accepted
        node 0          757         460         878         223          92  1 sent, 1 accepted
        node 1          475           0           0         241         170  0 sent
        node 2          175         140           0         216         199  1 sent
      4               1,540         600           0         840         679  3 sent, 2 damaged, 1 misaddressed, 1 outdated
        node 0          828         216           0         318         223  1 sent, 1 damaged, 1 misaddressed
        node 1          525         229           0         286         241  1 sent, 1 damaged
        node 2          187         155           0         236         215  1 sent, 1 outdated

      No live piece was discarded.
      """,
  )
}

test "nearby seeds leave different pieces, and the default seed leaves just 511" with scenarios {
  with_tool(() => {
    arguments = "--history history.txt --nodes 1 --budget 2549 --faults 0 --list"
    uploads = List.filled_by(20_000, i => "0s upload city a{i} 0\n0s upload bob b{i} 0\n")
    write_file("history.txt", uploads.join("") + "0s withdraw bob\n")
    var left = List<Set<Text>>()
    for seed in 1..=10 {
      lines = run_command("{arguments} --seed {seed}").stdout.lines()
      pieces = Set.of(lines.filter(line => line.starts_with("Left")).map(line => "{line}"))
      for earlier in left { expect earlier.intersection(pieces).size < 40 }
      left.push(pieces)
    }

    expect left[0].size == 511 and left.all(pieces => pieces.size > 400)
  })
}
