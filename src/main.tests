// These tests run the real main on a simulated machine.
import server/scenarios { CommandResult, run_command, write_file }
import ./simulation { sabotage }

pub fn with_tool(scene: fn()) { scenarios.run(main, autostart: false, scene) }

// The history is on standard input if the arguments have `--history -`, and else in history.txt.
fn run_with_history(arguments: Str, history: Str) -> CommandResult {
  if arguments.contains("--history -") { return run_command(arguments, input: history) }
  if arguments.contains("history.txt") { write_file("history.txt", history) }
  run_command(arguments)
}

// Expects a run to succeed, and to print just the report and a final newline.
pub fn expect_report(arguments: Str, history: Str = "", report: Str) {
  with_tool(() => {
    expect run_with_history(arguments, history) == CommandResult { stdout: "{report}\n" }
  })
}

// Expects a run to exit with 2, and to print just the reason, on standard error.
pub fn expect_refusal(arguments: Str, history: Str = "", reason: Str) {
  with_tool(() => {
    expect run_with_history(arguments, history)
      == CommandResult { exit_code: 2, stderr: "bloomsweep: {reason}\n" }
  })
}

const small_city = "--nodes 2 --submissions 300 --activity 20 --budget 500 --faults 30"

test "a seed gives the same report every time" with scenarios {
  with_tool(() => {
    stdout = """
      Start: 1,895 pieces on 2 nodes, 528 of them garbage.
      Budget: 500 bytes a round.

      round            live  bytes sent   discarded     garbage      missed  filters
      1               1,464         500          67         515         461  2 sent, 1 accepted
      2               1,572         500           0         536         504  1 sent, 1 misaddressed
      3               1,666         500         343         216         193  1 sent, 1 accepted
      4               1,786         500           0         227         214  2 sent, 1 damaged

      No live piece was discarded.

      """
    expect run_command("{small_city} --rounds 4") == CommandResult { stdout }
    expect run_command("{small_city} --rounds 4 --seed 2").stdout != stdout
  })
}

test "--by-node adds a row for each node" with scenarios {
  with_tool(() => {
    stdout = run_command("{small_city} --rounds 1 --by-node").stdout
    expect stdout.lines()[4..8] == [
      "1               1,464         500          67         515         461  2 sent, 1 accepted",
      "  node 0        1,106         375           0         440         400  1 sent",
      "  node 1          358         125          67          75          61  1 sent, 1 accepted",
      "",
    ]
  })
}

test "node 100's row lines up with node 99's" with scenarios {
  with_tool(() => {
    lines =
      run_command("--nodes 101 --submissions 0 --activity 0 --rounds 1 --by-node").stdout.lines()
    expect lines[104..106] == [
      "  node 99            0           0           0           0           0  0 sent",
      "  node 100           0           0           0           0           0  0 sent",
    ]
  })
}

test "every number ends under its heading, however many nodes there are" with scenarios {
  with_tool(() => {
    nodes = each(1, 10, 11, 100, 101, 1000, 1001)
    lines = run_command("--nodes {nodes} --submissions 500 --rounds 1 --by-node").stdout.lines()
    for heading in ["live", "bytes sent", "discarded", "garbage", "missed"] {
      end = (lines[3].find_bytes(heading) else panic("it's a heading")) + heading.size
      for row in lines[4..5 + nodes] { expect row[end - 1].is_digit() and row[end] == ' ' }
    }
  })
}

test "with --faults 100, even a lone node gets no filter properly" with scenarios {
  with_tool(() => {
    result = run_command("--nodes 1 --faults 100 --submissions 50 --activity 0 --rounds 30")
    expect result.stdout.contains("1 sent") and not result.stdout.contains("accepted")
  })
}

test "a budget under 50 sends nothing" with scenarios {
  expect_report(
    "--nodes 1 --submissions 52 --activity 0 --rounds 2 --budget 49 --faults 0",
    report: """
      Start: 316 pieces on 1 node, 76 of them garbage.
      Budget: 49 bytes a round.

      round            live  bytes sent   discarded     garbage      missed  filters
      1                 240           0           0          76          76  0 sent
      2                 240           0           0          76          76  0 sent

      No live piece was discarded.
      """,
  )
}

test "a table with exactly a bit for each marked piece covers the whole node" with scenarios {
  expect_report(
    "--nodes 1 --submissions 52 --activity 0 --rounds 3 --budget 79 --faults 0",
    report: """
      Start: 316 pieces on 1 node, 76 of them garbage.
      Budget: 79 bytes a round.

      round            live  bytes sent   discarded     garbage      missed  filters
      1                 240          79          23          53          53  1 sent, 1 accepted
      2                 240          79          26          27          27  1 sent, 1 accepted
      3                 240          79          10          17          17  1 sent, 1 accepted

      No live piece was discarded.
      """,
  )
}

test "a small budget isn't spent where there's no garbage" with scenarios {
  expect_report("--submissions 2000 --withdrawn 0 --rounds 2 --budget 60", report: """
    Start: 12,585 pieces on 8 nodes, 0 of them garbage.
    Budget: 60 bytes a round.

    round            live  bytes sent   discarded     garbage      missed  filters
    1              18,717           0           0           0           0  0 sent
    2              25,190           0           0           0           0  0 sent

    No live piece was discarded.
    """)
}

test "whole filters share a budget among busy nodes" with scenarios {
  expect_report(
    "--nodes 3 --submissions 2000 --activity 100 --rounds 3 "
      + "--budget 6000 --faults 0 --by-node",
    report: """
      Start: 12,585 pieces on 3 nodes, 2,854 of them garbage.
      Budget: 6,000 bytes a round.

      round            live  bytes sent   discarded     garbage      missed  filters
      1              10,170       6,000       2,564         464         276  3 sent, 3 accepted
        node 0        5,637       3,320       1,443         247         146  1 sent, 1 accepted
        node 1        3,386       1,968         836         165         105  1 sent, 1 accepted
        node 2        1,147         712         285          52          25  1 sent, 1 accepted
      2              10,654       6,000         412         174          52  3 sent, 3 accepted
        node 0        5,906       3,232         215         102          32  1 sent, 1 accepted
        node 1        3,549       2,063         152          52          13  1 sent, 1 accepted
        node 2        1,199         705          45          20           7  1 sent, 1 accepted
      3              11,118       6,000         157         165          15  3 sent, 3 accepted
        node 0        6,188       3,371          92          91           8  1 sent, 1 accepted
        node 1        3,687       1,936          47          54           5  1 sent, 1 accepted
        node 2        1,243         693          18          20           2  1 sent, 1 accepted

      No live piece was discarded.
      """,
  )
}

test "the default city dwindles as README.md shows" with scenarios {
  expect_report("--activity 0 --rounds 6 --faults 10", report: """
    Start: 631,025 pieces on 8 nodes, 142,396 of them garbage.
    Budget: 200,000 bytes a round.

    round            live  bytes sent   discarded     garbage      missed  filters
    1             488,629     200,000      87,585      54,811      54,811  8 sent, 6 accepted, 1 misaddressed
    2             488,629     200,000      27,016      27,795      27,795  8 sent, 7 accepted, 1 damaged
    3             488,629     200,000      25,017       2,778       2,778  8 sent, 8 accepted
    4             488,629     200,000       2,079         699         699  8 sent, 7 accepted, 1 misaddressed
    5             488,629     200,000         574         125         125  8 sent, 8 accepted
    6             488,629     200,000          83          42          42  8 sent, 7 accepted, 1 damaged

    No live piece was discarded.
    """)
}

test "a table with a byte less is partial, whatever becomes of it" with scenarios {
  expect_report(
    "--nodes 1 --submissions 52 --activity 0 --rounds 6 --budget 78 --faults 100",
    report: """
      Start: 316 pieces on 1 node, 76 of them garbage.
      Budget: 78 bytes a round.

      round            live  bytes sent   discarded     garbage      missed  filters
      1                 240          78           0          76          76  1 sent (1 partial)
      2                 240          78           0          76          76  1 sent (1 partial), 1 damaged
      3                 240          78           0          76          76  1 sent (1 partial), 1 damaged
      4                 240          78           0          76          76  1 sent (1 partial), 1 damaged
      5                 240          78           0          76          76  1 sent (1 partial)
      6                 240          78           0          76          76  1 sent (1 partial), 1 damaged

      No live piece was discarded.
      """,
  )
}

test "two marked pieces too many make a filter partial, in a node's row too" with scenarios {
  expect_report(
    "--nodes 1 --submissions 53 --activity 0 --rounds 2 --budget 79 --faults 100 --by-node",
    report: """
      Start: 318 pieces on 1 node, 76 of them garbage.
      Budget: 79 bytes a round.

      round            live  bytes sent   discarded     garbage      missed  filters
      1                 242          79           0          76          76  1 sent (1 partial)
        node 0          242          79           0          76          76  1 sent (1 partial)
      2                 242          79           0          76          76  1 sent (1 partial), 1 damaged
        node 0          242          79           0          76          76  1 sent (1 partial), 1 damaged

      No live piece was discarded.
      """,
  )
}

test "the smallest filter is partial, and deletes nothing if it's mishandled" with scenarios {
  expect_report(
    "--nodes 1 --submissions 5000 --activity 200 --rounds 5 "
      + "--budget 50 --faults 100 --seed 7 --clock-error 21600s",
    report: """
      Start: 31,412 pieces on 1 node, 6,991 of them garbage.
      Budget: 50 bytes a round.

      round            live  bytes sent   discarded     garbage      missed  filters
      1              25,347          50           0       7,366       6,959  1 sent (1 partial)
      2              26,414          50           0       7,589       7,337  1 sent (1 partial), 1 damaged
      3              27,348          50           0       7,862       7,553  1 sent (1 partial)
      4              28,216          50           0       8,209       7,840  1 sent (1 partial)
      5              29,248          50           0       8,449       8,205  1 sent (1 partial)

      No live piece was discarded.
      """,
  )
}

test "a lost piece ends the run with that round, and the exit code is 1" {
  chosen = Options {
    nodes: 2,
    submissions: 300,
    activity: 0,
    rounds: 3,
    by_node: false,
    list: false,
  }

  var simulation = Simulation(chosen.scenario())
  victim = each(0, 1)
  live = simulation.city.audit(Moment.epoch())[victim].live
  sabotage(edit simulation, u32(victim))
  expect run(edit simulation, chosen) == 1

  [_opening, row, blank, closing] =
    Console.print.calls.map(call => call.args.t) else panic("one round ran")
  expect row.starts_with("1 ")
  expect blank == "" and closing == "Failed: {live.with_commas()} live pieces discarded."
}

test "a single lost piece is enough to fail the run" {
  var losses = Set<Int>()
  for seed in 0..20 {
    chosen = Options {
      nodes: 2,
      submissions: 1,
      activity: 0,
      seed: u64(seed),
      by_node: false,
      list: false,
    }

    var simulation = Simulation(chosen.scenario())
    live = simulation.city.audit(Moment.epoch())[1].live
    sabotage(edit simulation, 1)
    expect run(edit simulation, chosen) == if live == 0 { 0 } else { 1 }
    losses.add(live)
  }

  expect losses.has(0) and losses.has(1)
}

test "nearby seeds leave other pieces, and seed 1 leaves as many as ever" with scenarios {
  with_tool(() => {
    arguments = "--history history.txt --nodes 1 --budget 2549 --faults 0 --list"
    uploads = List.filled_by(20_000, i => "0s upload city a{i} 0\n0s upload bob b{i} 0\n")
    write_file("history.txt", uploads.join("") + "0s withdraw bob\n")
    var left = List<Set<Text>>()
    for seed in 1..=10 {
      lines = run_command("{arguments} --seed {seed}").stdout.lines()
      pieces = Set.of(lines.filter(line => line.starts_with("Left")).map(line => "{line}"))
      for earlier in left { expect earlier.intersection(pieces).size < 40 }
      left.push(pieces)
    }

    expect left[0].size == 511 and left.all(pieces => pieces.size > 400)
  })
}
