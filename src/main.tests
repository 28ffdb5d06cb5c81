// These tests run the real main on a simulated machine.
import server/scenarios { CommandResult, run_command, write_file }
import ./helpers { busy_days, on }
import ./simulation { sabotage }

pub fn with_tool(scene: fn()) { scenarios.run(main, autostart: false, scene) }

// The history is on standard input if the arguments have `--history -`, and else in history.txt.
fn run_with_history(arguments: Str, history: Str) -> CommandResult {
  if arguments.contains("--history -") { return run_command(arguments, input: history) }
  if arguments.contains("history.txt") { write_file("history.txt", history) }
  run_command(arguments)
}

// Expects a run to succeed, and to print just the report and a final newline.
pub fn expect_report(arguments: Str, history: Str = "", report: Str) {
  with_tool(() => {
    expect run_with_history(arguments, history) == CommandResult { stdout: "{report}\n" }
  })
}

// Expects a run to exit with 2, and to print just the reason, on standard error.
pub fn expect_refusal(arguments: Str, history: Str = "", reason: Str) {
  with_tool(() => {
    expect run_with_history(arguments, history)
      == CommandResult { exit_code: 2, stderr: "bloomsweep: {reason}\n" }
  })
}

const small_city = "--nodes 2 --submissions 300 --activity 20 --budget 500 --faults 30"

test "a seed gives the same report every time" with scenarios {
  with_tool(() => {
    stdout = """
      Start: 1,895 pieces on 2 nodes, 528 of them garbage.
      Budget: 500 bytes a round.

      round            live  bytes sent   discarded     garbage      missed  filters
      1               1,464         500          67         515         461  2 sent, 1 accepted
      2               1,572         500           0         536         504  1 sent, 1 misaddressed
      3               1,666         500         343         216         193  1 sent, 1 accepted
      4               1,786         500           0         227         214  2 sent, 1 damaged

      No live piece was discarded.

      """
    expect run_command("{small_city} --rounds 4") == CommandResult { stdout }
    expect run_command("{small_city} --rounds 4 --seed 2").stdout != stdout
  })
}

test "--by-node adds a row for each node" with scenarios {
  with_tool(() => {
    stdout = run_command("{small_city} --rounds 1 --by-node").stdout
    expect stdout.lines()[4..8] == [
      "1               1,464         500          67         515         461  2 sent, 1 accepted",
      "  node 0        1,106         375           0         440         400  1 sent",
      "  node 1          358         125          67          75          61  1 sent, 1 accepted",
      "",
    ]
  })
}

test "node 100's row lines up with node 99's" with scenarios {
  with_tool(() => {
    lines =
      run_command("--nodes 101 --submissions 0 --activity 0 --rounds 1 --by-node").stdout.lines()
    expect lines[104..106] == [
      "  node 99            0           0           0           0           0  0 sent",
      "  node 100           0           0           0           0           0  0 sent",
    ]
  })
}

test "every number ends under its heading, however many nodes there are" with scenarios {
  with_tool(() => {
    nodes = each(1, 10, 11, 100, 101, 1000, 1001)
    lines = run_command("--nodes {nodes} --submissions 500 --rounds 1 --by-node").stdout.lines()
    for heading in ["live", "bytes sent", "discarded", "garbage", "missed"] {
      end = (lines[3].find_bytes(heading) else panic("it's a heading")) + heading.size
      for row in lines[4..5 + nodes] { expect row[end - 1].is_digit() and row[end] == ' ' }
    }
  })
}

test "with --faults 100, even a lone node gets no filter properly" with scenarios {
  with_tool(() => {
    result = run_command("--nodes 1 --faults 100 --submissions 50 --activity 0 --rounds 30")
    expect result.stdout.contains("1 sent") and not result.stdout.contains("accepted")
  })
}

test "a budget under 50 sends nothing" with scenarios {
  expect_report(
    "--nodes 1 --submissions 52 --activity 0 --rounds 2 --budget 49 --faults 0",
    report: """
      Start: 316 pieces on 1 node, 76 of them garbage.
      Budget: 49 bytes a round.

      round            live  bytes sent   discarded     garbage      missed  filters
      1                 240           0           0          76          76  0 sent
      2                 240           0           0          76          76  0 sent

      No live piece was discarded.
      """,
  )
}

test "a table with exactly a bit for each marked piece covers the whole node" with scenarios {
  expect_report(
    "--nodes 1 --submissions 52 --activity 0 --rounds 3 --budget 79 --faults 0",
    report: """
      Start: 316 pieces on 1 node, 76 of them garbage.
      Budget: 79 bytes a round.

      round            live  bytes sent   discarded     garbage      missed  filters
      1                 240          79          23          53          53  1 sent, 1 accepted
      2                 240          79          26          27          27  1 sent, 1 accepted
      3                 240          79          10          17          17  1 sent, 1 accepted

      No live piece was discarded.
      """,
  )
}

test "a small budget isn't spent where there's no garbage" with scenarios {
  expect_report("--submissions 2000 --withdrawn 0 --rounds 2 --budget 60", report: """
    Start: 12,585 pieces on 8 nodes, 0 of them garbage.
    Budget: 60 bytes a round.

    round            live  bytes sent   discarded     garbage      missed  filters
    1              18,717           0           0           0           0  0 sent
    2              25,190           0           0           0           0  0 sent

    No live piece was discarded.
    """)
}

test "whole filters share a budget among busy nodes" with scenarios {
  expect_report(
    "--nodes 3 --submissions 2000 --activity 100 --rounds 3 "
      + "--budget 6000 --faults 0 --by-node",
    report: """
      Start: 12,585 pieces on 3 nodes, 2,854 of them garbage.
      Budget: 6,000 bytes a round.

      round            live  bytes sent   discarded     garbage      missed  filters
      1              10,170       6,000       2,564         464         276  3 sent, 3 accepted
        node 0        5,637       3,320       1,443         247         146  1 sent, 1 accepted
        node 1        3,386       1,968         836         165         105  1 sent, 1 accepted
        node 2        1,147         712         285          52          25  1 sent, 1 accepted
      2              10,654       6,000         412         174          52  3 sent, 3 accepted
        node 0        5,906       3,232         215         102          32  1 sent, 1 accepted
        node 1        3,549       2,063         152          52          13  1 sent, 1 accepted
        node 2        1,199         705          45          20           7  1 sent, 1 accepted
      3              11,118       6,000         157         165          15  3 sent, 3 accepted
        node 0        6,188       3,371          92          91           8  1 sent, 1 accepted
        node 1        3,687       1,936          47          54           5  1 sent, 1 accepted
        node 2        1,243         693          18          20           2  1 sent, 1 accepted

      No live piece was discarded.
      """,
  )
}

test "the default city dwindles as README.md shows" with scenarios {
  expect_report("--activity 0 --rounds 6 --faults 10", report: """
    Start: 631,025 pieces on 8 nodes, 142,396 of them garbage.
    Budget: 200,000 bytes a round.

    round            live  bytes sent   discarded     garbage      missed  filters
    1             488,629     200,000      87,585      54,811      54,811  8 sent, 6 accepted, 1 misaddressed
    2             488,629     200,000      27,016      27,795      27,795  8 sent, 7 accepted, 1 damaged
    3             488,629     200,000      25,017       2,778       2,778  8 sent, 8 accepted
    4             488,629     200,000       2,079         699         699  8 sent, 7 accepted, 1 misaddressed
    5             488,629     200,000         574         125         125  8 sent, 8 accepted
    6             488,629     200,000          83          42          42  8 sent, 7 accepted, 1 damaged

    No live piece was discarded.
    """)
}

test "a table with a byte less is partial, whatever becomes of it" with scenarios {
  expect_report(
    "--nodes 1 --submissions 52 --activity 0 --rounds 6 --budget 78 --faults 100",
    report: """
      Start: 316 pieces on 1 node, 76 of them garbage.
      Budget: 78 bytes a round.

      round            live  bytes sent   discarded     garbage      missed  filters
      1                 240          78           0          76          76  1 sent (1 partial)
      2                 240          78           0          76          76  1 sent (1 partial), 1 damaged
      3                 240          78           0          76          76  1 sent (1 partial), 1 damaged
      4                 240          78           0          76          76  1 sent (1 partial), 1 damaged
      5                 240          78           0          76          76  1 sent (1 partial)
      6                 240          78           0          76          76  1 sent (1 partial), 1 damaged

      No live piece was discarded.
      """,
  )
}

test "two marked pieces too many make a filter partial, in a node's row too" with scenarios {
  expect_report(
    "--nodes 1 --submissions 53 --activity 0 --rounds 2 --budget 79 --faults 100 --by-node",
    report: """
      Start: 318 pieces on 1 node, 76 of them garbage.
      Budget: 79 bytes a round.

      round            live  bytes sent   discarded     garbage      missed  filters
      1                 242          79           0          76          76  1 sent (1 partial)
        node 0          242          79           0          76          76  1 sent (1 partial)
      2                 242          79           0          76          76  1 sent (1 partial), 1 damaged
        node 0          242          79           0          76          76  1 sent (1 partial), 1 damaged

      No live piece was discarded.
      """,
  )
}

test "the smallest filter is partial, and deletes nothing if it's mishandled" with scenarios {
  expect_report(
    "--nodes 1 --submissions 5000 --activity 200 --rounds 5 "
      + "--budget 50 --faults 100 --seed 7 --clock-error 21600s",
    report: """
      Start: 31,412 pieces on 1 node, 6,991 of them garbage.
      Budget: 50 bytes a round.

      round            live  bytes sent   discarded     garbage      missed  filters
      1              25,347          50           0       7,366       6,959  1 sent (1 partial)
      2              26,414          50           0       7,589       7,337  1 sent (1 partial), 1 damaged
      3              27,348          50           0       7,862       7,553  1 sent (1 partial)
      4              28,216          50           0       8,209       7,840  1 sent (1 partial)
      5              29,248          50           0       8,449       8,205  1 sent (1 partial)

      No live piece was discarded.
      """,
  )
}

test "a lost piece ends the run with that round, and the exit code is 1" {
  chosen = Options {
    nodes: 2,
    submissions: 300,
    activity: 0,
    rounds: 3,
    by_node: false,
    list: false,
  }

  var simulation = Simulation(chosen.scenario())
  victim = each(0, 1)
  live = simulation.city.audit(Moment.epoch())[victim].live
  sabotage(edit simulation, u32(victim))
  expect run(edit simulation, chosen) == 1

  [_opening, row, blank, closing] =
    Console.print.calls.map(call => call.args.t) else panic("one round ran")
  expect row.starts_with("1 ")
  expect blank == "" and closing == "Failed: {live.with_commas()} live pieces discarded."
}

test "a single lost piece is enough to fail the run" {
  var losses = Set<Int>()
  for seed in 0..20 {
    chosen = Options {
      nodes: 2,
      submissions: 1,
      activity: 0,
      seed: u64(seed),
      by_node: false,
      list: false,
    }

    var simulation = Simulation(chosen.scenario())
    live = simulation.city.audit(Moment.epoch())[1].live
    sabotage(edit simulation, 1)
    expect run(edit simulation, chosen) == if live == 0 { 0 } else { 1 }
    losses.add(live)
  }

  expect losses.has(0) and losses.has(1)
}

test "a busy draft doesn't keep another node from its turn" with scenarios {
  expect_report(
    "--history history.txt --nodes 2 --rounds 21 --budget 60 --faults 0 --list",
    history: """
      0s upload city a{on(0, 8)}
      0s upload city b{on(1, 8)}
      0s upload ann plan{on(0, 6)}
      0s upload bob junk{on(1, 3)}
      0s withdraw ann
      0s withdraw bob
      {busy_days(21, 1)}
      """,
    report: """
      Start: 25 pieces on 2 nodes, 9 of them garbage.
      Budget: 60 bytes a round.

      round            live  bytes sent   discarded     garbage      missed  filters
      1                  16          60           0           9           3  1 sent, 1 accepted
      2                  16          60           0           9           3  1 sent, 1 accepted
      3                  16          60           0           9           3  1 sent, 1 accepted
      4                  16          60           0           9           3  1 sent, 1 accepted
      5                  16          60           0           9           3  1 sent, 1 accepted
      6                  16          60           0           9           3  1 sent, 1 accepted
      7                  16          60           0           9           3  1 sent, 1 accepted
      8                  16          60           0           9           3  1 sent, 1 accepted
      9                  16          60           0           9           3  1 sent, 1 accepted
      10                 16          60           0           9           3  1 sent, 1 accepted
      11                 16          60           0           9           3  1 sent, 1 accepted
      12                 16          60           0           9           3  1 sent, 1 accepted
      13                 16          60           0           9           3  1 sent, 1 accepted
      14                 16          60           0           9           3  1 sent, 1 accepted
      15                 16          60           0           9           3  1 sent, 1 accepted
      16                 16          60           0           9           3  1 sent, 1 accepted
      17                 16          60           0           9           3  1 sent, 1 accepted
      18                 16          60           0           9           3  1 sent, 1 accepted
      19                 16          60           0           9           3  1 sent, 1 accepted
      20                 16          60           3           6           0  1 sent, 1 accepted
        discarded: junk piece 1, node 1
        discarded: junk piece 2, node 1
        discarded: junk piece 3, node 1
      21                 16          60           0           6           0  1 sent, 1 accepted

      Left: plan piece 1, node 0
      Left: plan piece 2, node 0
      Left: plan piece 3, node 0
      Left: plan piece 4, node 0
      Left: plan piece 5, node 0
      Left: plan piece 6, node 0
      No live piece was discarded.
      """,
  )
}

test "turns pass over a node with no garbage, and wrap round" with scenarios {
  expect_report(
    "--history history.txt --nodes 4 --rounds 40 --budget 70 --faults 0",
    history: """
      0s upload city a{on(0, 200)}
      0s upload city b{on(1, 9)}
      0s upload city c{on(2, 100)}
      0s upload city d{on(3, 90)}
      0s upload ann plan{on(2, 60)}
      0s upload bob junk{on(0, 12)}{on(3, 5)}
      0s withdraw ann
      0s withdraw bob
      {busy_days(40, 7)}
      """,
    report: """
      Start: 476 pieces on 4 nodes, 77 of them garbage.
      Budget: 70 bytes a round.

      round            live  bytes sent   discarded     garbage      missed  filters
      1                 399          70          21          77          17  1 sent, 1 accepted
      2                 399          70          22          77          17  1 sent, 1 accepted
      3                 399          70          21          77          17  1 sent, 1 accepted
      4                 399          70          22          77          17  1 sent, 1 accepted
      5                 399          70          24          77          17  1 sent, 1 accepted
      6                 399          70          21          77          17  1 sent, 1 accepted
      7                 399          70          22          77          17  1 sent, 1 accepted
      8                 399          70          17          77          17  1 sent, 1 accepted
      9                 399          70          23          77          17  1 sent, 1 accepted
      10                399          70           1          76          16  1 sent (1 partial), 1 accepted
      11                399          70          23          76          16  1 sent, 1 accepted
      12                399          70          23          76          16  1 sent, 1 accepted
      13                399          70          20          76          16  1 sent, 1 accepted
      14                399          70          26          76          16  1 sent, 1 accepted
      15                399          70          23          76          16  1 sent, 1 accepted
      16                399          70          26          76          16  1 sent, 1 accepted
      17                399          70          19          76          16  1 sent, 1 accepted
      18                399          70          22          76          16  1 sent, 1 accepted
      19                399          70          22          76          16  1 sent, 1 accepted
      20                399          70          23          76          16  1 sent, 1 accepted
      21                399          70          22          76          16  1 sent, 1 accepted
      22                399          70          27          76          16  1 sent, 1 accepted
      23                399          70          17          76          16  1 sent, 1 accepted
      24                399          70          21          76          16  1 sent, 1 accepted
      25                399          70          21          76          16  1 sent, 1 accepted
      26                399          70          24          76          16  1 sent, 1 accepted
      27                399          70          20          76          16  1 sent, 1 accepted
      28                399          70          14          76          16  1 sent, 1 accepted
      29                399          70          25          76          16  1 sent, 1 accepted
      30                399          70           3          73          13  1 sent, 1 accepted
      31                399          70          23          73          13  1 sent, 1 accepted
      32                399          70          22          73          13  1 sent, 1 accepted
      33                399          70          24          73          13  1 sent, 1 accepted
      34                399          70          23          73          13  1 sent, 1 accepted
      35                399          70          21          73          13  1 sent, 1 accepted
      36                399          70          22          73          13  1 sent, 1 accepted
      37                399          70          19          73          13  1 sent, 1 accepted
      38                399          70          21          73          13  1 sent, 1 accepted
      39                399          70          21          73          13  1 sent, 1 accepted
      40                399          70           3          70          10  1 sent (1 partial), 1 accepted

      No live piece was discarded.
      """,
  )
}

test "a made-up city's nodes have turns too" with scenarios {
  expect_report(
    "--nodes 3 --submissions 1500 --activity 40 --rounds 20 "
      + "--budget 400 --faults 30 --by-node",
    report: """
      Start: 9,511 pieces on 3 nodes, 2,094 of them garbage.
      Budget: 400 bytes a round.

      round            live  bytes sent   discarded     garbage      missed  filters
      1               7,550         400           0       2,149       2,084  1 sent (1 partial)
        node 0        4,195         400           0       1,193       1,156  1 sent (1 partial)
        node 1        2,510           0           0         711         691  0 sent
        node 2          845           0           0         245         237  0 sent
      2               7,742         400         272       1,943       1,870  1 sent (1 partial), 1 accepted
        node 0        4,301         400         272         960         917  1 sent (1 partial), 1 accepted
        node 1        2,576           0           0         731         709  0 sent
        node 2          865           0           0         252         244  0 sent
      3               7,909         400           0       2,017       1,938  1 sent, 1 misaddressed
        node 0        4,392           0           0         999         957  0 sent
        node 1        2,629         400           0         755         730  1 sent
        node 2          888           0           0         263         251  0 sent, 1 misaddressed
      4               8,152         400         287       1,775       1,730  1 sent, 1 accepted
        node 0        4,531           0           0       1,024         999  0 sent
        node 1        2,707         400         287         485         468  1 sent, 1 accepted
        node 2          914           0           0         266         263  0 sent
      5               8,338         400           0       1,841       1,775  2 sent (1 partial), 1 damaged
        node 0        4,632         178           0       1,059       1,024  1 sent (1 partial)
        node 1        2,769           0           0         507         485  0 sent
        node 2          937         222           0         275         266  1 sent, 1 damaged
      6               8,519         400           0       1,914       1,841  2 sent (1 partial), 1 damaged
        node 0        4,735         173           0       1,106       1,059  1 sent (1 partial)
        node 1        2,825           0           0         527         507  0 sent
        node 2          959         227           0         281         275  1 sent, 1 damaged
      7               8,672         400         139       1,827       1,767  2 sent (1 partial), 1 accepted, 1 damaged
        node 0        4,810         171           0       1,143       1,104  1 sent (1 partial), 1 damaged
        node 1        2,887           0           0         539         523  0 sent
        node 2          975         229         139         145         140  1 sent, 1 accepted
      8               8,860         400         243       1,644       1,580  1 sent (1 partial), 1 accepted
        node 0        4,913         400         243         933         897  1 sent (1 partial), 1 accepted
        node 1        2,956           0           0         561         538  0 sent
        node 2          991           0           0         150         145  0 sent
      9               9,035         400         209       1,476       1,432  1 sent (1 partial), 1 accepted
        node 0        5,016         400         209         748         722  1 sent (1 partial), 1 accepted
        node 1        3,009           0           0         576         560  0 sent
        node 2        1,010           0           0         152         150  0 sent
      10              9,259         400         164       1,364       1,311  1 sent (1 partial), 1 accepted
        node 0        5,157         400         164         615         584  1 sent (1 partial), 1 accepted
        node 1        3,080           0           0         592         575  0 sent
        node 2        1,022           0           0         157         152  0 sent
      11              9,423         400           0       1,465       1,363  1 sent (1 partial), 1 damaged
        node 0        5,248           0           0         672         615  0 sent
        node 1        3,124         400           0         632         591  1 sent (1 partial), 1 damaged
        node 2        1,051           0           0         161         157  0 sent
      12              9,625         400           0       1,523       1,460  1 sent (1 partial), 1 misaddressed
        node 0        5,341           0           0         709         668  0 sent
        node 1        3,197         400           0         649         631  1 sent (1 partial)
        node 2        1,087           0           0         165         161  0 sent, 1 misaddressed
      13              9,815         400           0       1,585       1,512  1 sent (1 partial), 1 misaddressed
        node 0        5,446           0           0         742         705  0 sent
        node 1        3,261         400           0         669         643  1 sent (1 partial)
        node 2        1,108           0           0         174         164  0 sent, 1 misaddressed
      14              9,970         400         221       1,448       1,364  1 sent (1 partial), 1 accepted
        node 0        5,523           0           0         782         742  0 sent
        node 1        3,324         400         221         476         448  1 sent (1 partial), 1 accepted
        node 2        1,123           0           0         190         174  0 sent
      15             10,170         400           0       1,513       1,437  1 sent (1 partial)
        node 0        5,637           0           0         818         774  0 sent
        node 1        3,386         400           0         497         474  1 sent (1 partial)
        node 2        1,147           0           0         198         189  0 sent
      16             10,370         400         148       1,396       1,364  1 sent (1 partial), 1 accepted
        node 0        5,750           0           0         833         817  0 sent
        node 1        3,450         400         148         358         349  1 sent (1 partial), 1 accepted
        node 2        1,170           0           0         205         198  0 sent
      17             10,551         400           0       1,461       1,396  1 sent, 1 misaddressed
        node 0        5,854           0           0         871         833  0 sent, 1 misaddressed
        node 1        3,515           0           0         379         358  0 sent
        node 2        1,182         400           0         211         205  1 sent
      18             10,738         400         153       1,369       1,305  1 sent, 1 accepted
        node 0        5,961           0           0         906         868  0 sent
        node 1        3,568           0           0         402         379  0 sent
        node 2        1,209         400         153          61          58  1 sent, 1 accepted
      19             10,917         400         160       1,255       1,208  1 sent (1 partial), 1 accepted
        node 0        6,068         400         160         772         746  1 sent (1 partial), 1 accepted
        node 1        3,626           0           0         416         401  0 sent
        node 2        1,223           0           0          67          61  0 sent
      20             11,118         400         116       1,202       1,138  1 sent (1 partial), 1 accepted
        node 0        6,188           0           0         806         771  0 sent
        node 1        3,687         400         116         320         300  1 sent (1 partial), 1 accepted
        node 2        1,243           0           0          76          67  0 sent

      No live piece was discarded.
      """,
  )
}

test "in a year of Ann's busy draft, Bob's node gets 18 filters and is cleaned" with scenarios {
  with_tool(() => {
    arguments = "--history - --nodes 2 --rounds 365 --budget 2K --faults 0 --by-node --list"
    input = """
      0s upload city a{on(0, 20_000)}
      0s upload city b{on(1, 20_000)}
      0s upload ann plan{on(0, 300)}
      0s upload bob junk{on(1, 200)}
      0s withdraw ann
      0s withdraw bob
      {busy_days(365, 1)}
      """
    stdout = run_command(arguments, input: input).stdout
    expect stdout.lines().count(line => line.starts_with("  node 1") and line.contains("1 sent"))
      == 18
    expect stdout.count("Left: junk") < 5
  })
}

test "nearby seeds leave other pieces, and seed 1 leaves as many as ever" with scenarios {
  with_tool(() => {
    arguments = "--history history.txt --nodes 1 --budget 2549 --faults 0 --list"
    uploads = List.filled_by(20_000, i => "0s upload city a{i} 0\n0s upload bob b{i} 0\n")
    write_file("history.txt", uploads.join("") + "0s withdraw bob\n")
    var left = List<Set<Text>>()
    for seed in 1..=10 {
      lines = run_command("{arguments} --seed {seed}").stdout.lines()
      pieces = Set.of(lines.filter(line => line.starts_with("Left")).map(line => "{line}"))
      for earlier in left { expect earlier.intersection(pieces).size < 40 }
      left.push(pieces)
    }

    expect left[0].size == 511 and left.all(pieces => pieces.size > 400)
  })
}
