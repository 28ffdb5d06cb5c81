// These tests run the real main on a simulated machine. This file has the report's layout and the
// exit code for a lost piece, and each main_*.tests has a topic of its own.
import server/scenarios { CommandResult, run_command, write_file }
import ./simulation { sabotage }

pub fn with_tool(scene: fn()) { scenarios.run(main, autostart: false, scene) }

// The history is on standard input if the arguments have `--history -`, and else in history.txt.
fn run_with_history(arguments: Str, history: Str) -> CommandResult {
  if arguments.contains("--history -") { return run_command(arguments, input: history) }
  if arguments.contains("history.txt") { write_file("history.txt", history) }
  run_command(arguments)
}

// Expects a run to succeed, and to print just the report and a final newline.
pub fn expect_report(arguments: Str, history: Str = "", report: Str) {
  with_tool(() => {
    expect run_with_history(arguments, history) == CommandResult { stdout: "{report}\n" }
  })
}

// Expects a run to exit with 2, and to print just the reason, on standard error.
pub fn expect_refusal(arguments: Str, history: Str = "", reason: Str) {
  with_tool(() => {
    expect run_with_history(arguments, history)
      == CommandResult { exit_code: 2, stderr: "bloomsweep: {reason}\n" }
  })
}

const small_city = "--nodes 2 --submissions 300 --activity 20 --budget 500 --faults 30"

test "a seed gives the same report every time" with scenarios {
  with_tool(() => {
    stdout = """
      Start: 1,895 pieces on 2 nodes, 528 of them garbage.
      Budget: 500 bytes a round.

      round            live  bytes sent   discarded     garbage      missed  filters
      1               1,464         500          67         515         461  2 sent, 1 accepted
      2               1,572         500           0         536         504  1 sent, 1 misaddressed
      3               1,666         500         343         216         193  1 sent, 1 accepted
      4               1,786         500           0         227         214  2 sent, 1 damaged

      No live piece was discarded.

      """
    expect run_command("{small_city} --rounds 4") == CommandResult { stdout }
    expect run_command("{small_city} --rounds 4 --seed 2").stdout != stdout
  })
}

test "--by-node adds a row for each node" with scenarios {
  with_tool(() => {
    stdout = run_command("{small_city} --rounds 1 --by-node").stdout
    expect stdout.lines()[4..8] == [
      "1               1,464         500          67         515         461  2 sent, 1 accepted",
      "  node 0        1,106         375           0         440         400  1 sent",
      "  node 1          358         125          67          75          61  1 sent, 1 accepted",
      "",
    ]
  })
}

test "node 100's row lines up with node 99's" with scenarios {
  with_tool(() => {
    lines =
      run_command("--nodes 101 --submissions 0 --activity 0 --rounds 1 --by-node").stdout.lines()
    expect lines[104..106] == [
      "  node 99            0           0           0           0           0  0 sent",
      "  node 100           0           0           0           0           0  0 sent",
    ]
  })
}

test "every number ends under its heading, however many nodes there are" with scenarios {
  with_tool(() => {
    nodes = each(1, 10, 11, 100, 101, 1000, 1001)
    lines = run_command("--nodes {nodes} --submissions 500 --rounds 1 --by-node").stdout.lines()
    for heading in ["live", "bytes sent", "discarded", "garbage", "missed"] {
      end = (lines[3].find_bytes(heading) else panic("it's a heading")) + heading.size
      for row in lines[4..5 + nodes] { expect row[end - 1].is_digit() and row[end] == ' ' }
    }
  })
}

test "the default city dwindles as README.md shows" with scenarios {
  expect_report("--activity 0 --rounds 6 --faults 10", report: """
    Start: 631,025 pieces on 8 nodes, 142,396 of them garbage.
    Budget: 200,000 bytes a round.

    round            live  bytes sent   discarded     garbage      missed  filters
    1             488,629     200,000      87,585      54,811      54,811  8 sent, 6 accepted, 1 misaddressed
    2             488,629     200,000      27,016      27,795      27,795  8 sent, 7 accepted, 1 damaged
    3             488,629     200,000      25,017       2,778       2,778  8 sent, 8 accepted
    4             488,629     200,000       2,079         699         699  8 sent, 7 accepted, 1 misaddressed
    5             488,629     200,000         574         125         125  8 sent, 8 accepted
    6             488,629     200,000          83          42          42  8 sent, 7 accepted, 1 damaged

    No live piece was discarded.
    """)
}

test "a lost piece ends the run with that round, and the exit code is 1" {
  chosen = Options {
    nodes: 2,
    submissions: 300,
    activity: 0,
    rounds: 3,
    by_node: false,
    list: false,
  }

  var simulation = Simulation(chosen.scenario())
  victim = each(0, 1)
  live = simulation.city.audit(Moment.epoch())[victim].live
  sabotage(edit simulation, u32(victim))
  expect run(edit simulation, chosen) == 1

  [_opening, row, blank, closing] =
    Console.print.calls.map(call => call.args.t) else panic("one round ran")
  expect row.starts_with("1 ")
  expect blank == "" and closing == "Failed: {live.with_commas()} live pieces discarded."
}

test "a single lost piece is enough to fail the run" {
  var losses = Set<Int>()
  for seed in 0..20 {
    chosen = Options {
      nodes: 2,
      submissions: 1,
      activity: 0,
      seed: u64(seed),
      by_node: false,
      list: false,
    }

    var simulation = Simulation(chosen.scenario())
    live = simulation.city.audit(Moment.epoch())[1].live
    sabotage(edit simulation, 1)
    expect run(edit simulation, chosen) == if live == 0 { 0 } else { 1 }
    losses.add(live)
  }

  expect losses.has(0) and losses.has(1)
}
