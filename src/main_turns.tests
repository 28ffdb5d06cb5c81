// Whole runs in which nodes have their turns at the budget, in rounds 10, 20, 30 and so on.
import server/scenarios { CommandResult, run_command }
import ./helpers { busy_days, on }
import ./main { expect_report, with_tool }

// Ann's node gets every filter until round 20, which is node 1's turn.
test "a busy draft doesn't keep another node from its turn" with scenarios {
  expect_report(
    "--history history.txt --nodes 2 --rounds 21 --budget 60 --faults 0 --list",
    history: """
      0s upload city a{on(0, 8)}
      0s upload city b{on(1, 8)}
      0s upload ann plan{on(0, 6)}
      0s upload bob junk{on(1, 3)}
      0s withdraw ann
      0s withdraw bob
      {busy_days(21, 1)}
      """,
    report: """
      Start: 25 pieces on 2 nodes, 9 of them garbage.
      Budget: 60 bytes a round.

      round            live  bytes sent   discarded     garbage      missed  filters
      1                  16          60           0           9           3  1 sent, 1 accepted
      2                  16          60           0           9           3  1 sent, 1 accepted
      3                  16          60           0           9           3  1 sent, 1 accepted
      4                  16          60           0           9           3  1 sent, 1 accepted
      5                  16          60           0           9           3  1 sent, 1 accepted
      6                  16          60           0           9           3  1 sent, 1 accepted
      7                  16          60           0           9           3  1 sent, 1 accepted
      8                  16          60           0           9           3  1 sent, 1 accepted
      9                  16          60           0           9           3  1 sent, 1 accepted
      10                 16          60           0           9           3  1 sent, 1 accepted
      11                 16          60           0           9           3  1 sent, 1 accepted
      12                 16          60           0           9           3  1 sent, 1 accepted
      13                 16          60           0           9           3  1 sent, 1 accepted
      14                 16          60           0           9           3  1 sent, 1 accepted
      15                 16          60           0           9           3  1 sent, 1 accepted
      16                 16          60           0           9           3  1 sent, 1 accepted
      17                 16          60           0           9           3  1 sent, 1 accepted
      18                 16          60           0           9           3  1 sent, 1 accepted
      19                 16          60           0           9           3  1 sent, 1 accepted
      20                 16          60           3           6           0  1 sent, 1 accepted
        discarded: junk piece 1, node 1
        discarded: junk piece 2, node 1
        discarded: junk piece 3, node 1
      21                 16          60           0           6           0  1 sent, 1 accepted

      Left: plan piece 1, node 0
      Left: plan piece 2, node 0
      Left: plan piece 3, node 0
      Left: plan piece 4, node 0
      Left: plan piece 5, node 0
      Left: plan piece 6, node 0
      No live piece was discarded.
      """,
  )
}

// The turns go to node 0 in round 10, node 2 in round 20, node 3 in round 30 and node 0 again in
// round 40. Node 2 has Ann's draft, so `missed` only falls on the other nodes' turns.
test "turns pass over a node with no garbage, and wrap round" with scenarios {
  expect_report(
    "--history history.txt --nodes 4 --rounds 40 --budget 70 --faults 0",
    history: """
      0s upload city a{on(0, 200)}
      0s upload city b{on(1, 9)}
      0s upload city c{on(2, 100)}
      0s upload city d{on(3, 90)}
      0s upload ann plan{on(2, 60)}
      0s upload bob junk{on(0, 12)}{on(3, 5)}
      0s withdraw ann
      0s withdraw bob
      {busy_days(40, 7)}
      """,
    report: """
      Start: 476 pieces on 4 nodes, 77 of them garbage.
      Budget: 70 bytes a round.

      round            live  bytes sent   discarded     garbage      missed  filters
      1                 399          70          21          77          17  1 sent, 1 accepted
      2                 399          70          22          77          17  1 sent, 1 accepted
      3                 399          70          21          77          17  1 sent, 1 accepted
      4                 399          70          22          77          17  1 sent, 1 accepted
      5                 399          70          24          77          17  1 sent, 1 accepted
      6                 399          70          21          77          17  1 sent, 1 accepted
      7                 399          70          22          77          17  1 sent, 1 accepted
      8                 399          70          17          77          17  1 sent, 1 accepted
      9                 399          70          23          77          17  1 sent, 1 accepted
      10                399          70           1          76          16  1 sent (1 partial), 1 accepted
      11                399          70          23          76          16  1 sent, 1 accepted
      12                399          70          23          76          16  1 sent, 1 accepted
      13                399          70          20          76          16  1 sent, 1 accepted
      14                399          70          26          76          16  1 sent, 1 accepted
      15                399          70          23          76          16  1 sent, 1 accepted
      16                399          70          26          76          16  1 sent, 1 accepted
      17                399          70          19          76          16  1 sent, 1 accepted
      18                399          70          22          76          16  1 sent, 1 accepted
      19                399          70          22          76          16  1 sent, 1 accepted
      20                399          70          23          76          16  1 sent, 1 accepted
      21                399          70          22          76          16  1 sent, 1 accepted
      22                399          70          27          76          16  1 sent, 1 accepted
      23                399          70          17          76          16  1 sent, 1 accepted
      24                399          70          21          76          16  1 sent, 1 accepted
      25                399          70          21          76          16  1 sent, 1 accepted
      26                399          70          24          76          16  1 sent, 1 accepted
      27                399          70          20          76          16  1 sent, 1 accepted
      28                399          70          14          76          16  1 sent, 1 accepted
      29                399          70          25          76          16  1 sent, 1 accepted
      30                399          70           3          73          13  1 sent, 1 accepted
      31                399          70          23          73          13  1 sent, 1 accepted
      32                399          70          22          73          13  1 sent, 1 accepted
      33                399          70          24          73          13  1 sent, 1 accepted
      34                399          70          23          73          13  1 sent, 1 accepted
      35                399          70          21          73          13  1 sent, 1 accepted
      36                399          70          22          73          13  1 sent, 1 accepted
      37                399          70          19          73          13  1 sent, 1 accepted
      38                399          70          21          73          13  1 sent, 1 accepted
      39                399          70          21          73          13  1 sent, 1 accepted
      40                399          70           3          70          10  1 sent (1 partial), 1 accepted

      No live piece was discarded.
      """,
  )
}

const made_up_city_report: [u8] = embed "golden/turns_in_a_made_up_city.txt"

// Without turns, node 1 would have had round 10's bytes, and node 0 round 20's.
test "in a made-up city, node 0 has its turn in round 10 and node 1 in round 20" with scenarios {
  with_tool(() => {
    result = run_command(
      "--nodes 3 --submissions 1500 --activity 40 --rounds 20 --budget 400 --faults 30 --by-node"
    )

    expect node_rows(result.stdout, 10) == [
      "  node 0        5,157         400         164         615         584  1 sent (1 partial), 1 accepted",
      "  node 1        3,080           0           0         592         575  0 sent",
      "  node 2        1,022           0           0         157         152  0 sent",
    ]

    expect node_rows(result.stdout, 20) == [
      "  node 0        6,188           0           0         806         771  0 sent",
      "  node 1        3,687         400         116         320         300  1 sent (1 partial), 1 accepted",
      "  node 2        1,243           0           0          76          67  0 sent",
    ]

    expect result == CommandResult { stdout: made_up_city_report.utf8_lossy() }
  })
}

// Returns the rows of a round's three nodes.
fn node_rows(report: Str, round: Int) -> List<Str> {
  lines = report.lines()
  row = lines.find_where(line => line.starts_with("{round} ")) else panic("the round ran")
  copy lines[row + 1..row + 4]
}

test "in a year of Ann's busy draft, Bob's node gets 18 filters and is cleaned" with scenarios {
  with_tool(() => {
    arguments = "--history - --nodes 2 --rounds 365 --budget 2K --faults 0 --by-node --list"
    input = """
      0s upload city a{on(0, 20_000)}
      0s upload city b{on(1, 20_000)}
      0s upload ann plan{on(0, 300)}
      0s upload bob junk{on(1, 200)}
      0s withdraw ann
      0s withdraw bob
      {busy_days(365, 1)}
      """
    stdout = run_command(arguments, input: input).stdout
    expect stdout.lines().count(line => line.starts_with("  node 1") and line.contains("1 sent"))
      == 18
    expect stdout.count("Left: junk") < 5
  })
}
