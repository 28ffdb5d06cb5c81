// These tests run the real main on a simulated machine.
import server/scenarios { CommandResult, run_command, write_file }
import ./simulation { sabotage }

fn with_tool(scene: fn()) { scenarios.run(main, autostart: false, scene) }

const small_city = "--nodes 2 --submissions 300 --activity 20 --budget 500 --faults 30"

test "a seed gives the same report every time" with scenarios {
  with_tool(() => {
    stdout = """
      Start: 1,895 pieces on 2 nodes, 528 of them garbage.
      Budget: 500 bytes a round.

      round            live  bytes sent   discarded     garbage      missed  filters
      1               1,464         500          67         515         461  2 sent, 1 accepted
      2               1,572         500           0         536         504  1 sent, 1 misaddressed
      3               1,666         500         343         216         193  1 sent, 1 accepted
      4               1,786         500           0         227         214  2 sent, 1 damaged

      No live piece was discarded.

      """
    expect run_command("{small_city} --rounds 4") == CommandResult { stdout }
    expect run_command("{small_city} --rounds 4 --seed 2").stdout != stdout
  })
}

test "--by-node adds a row for each node" with scenarios {
  with_tool(() => {
    stdout = run_command("{small_city} --rounds 1 --by-node").stdout
    expect stdout.lines()[4..8] == [
      "1               1,464         500          67         515         461  2 sent, 1 accepted",
      "  node 0        1,106         375           0         440         400  1 sent",
      "  node 1          358         125          67          75          61  1 sent, 1 accepted",
      "",
    ]
  })
}

test "node 100's row lines up with node 99's" with scenarios {
  with_tool(() => {
    lines =
      run_command("--nodes 101 --submissions 0 --activity 0 --rounds 1 --by-node").stdout.lines()
    expect lines[104..106] == [
      "  node 99            0           0           0           0           0  0 sent",
      "  node 100           0           0           0           0           0  0 sent",
    ]
  })
}

test "every number ends under its heading, however many nodes there are" with scenarios {
  with_tool(() => {
    nodes = each(1, 10, 11, 100, 101, 1000, 1001)
    lines = run_command("--nodes {nodes} --submissions 500 --rounds 1 --by-node").stdout.lines()
    for heading in ["live", "bytes sent", "discarded", "garbage", "missed"] {
      end = (lines[3].find_bytes(heading) else panic("it's a heading")) + heading.size
      for row in lines[4..5 + nodes] { expect row[end - 1].is_digit() and row[end] == ' ' }
    }
  })
}

test "with --faults 100, even a lone node gets no filter properly" with scenarios {
  with_tool(() => {
    result = run_command("--nodes 1 --faults 100 --submissions 50 --activity 0 --rounds 30")
    expect result.stdout.contains("1 sent") and not result.stdout.contains("accepted")
  })
}

test "a budget under 50 sends nothing" with scenarios {
  with_tool(() => {
    arguments = "--nodes 1 --submissions 52 --activity 0 --rounds 2 --budget 49 --faults 0"
    stdout = """
      Start: 316 pieces on 1 node, 76 of them garbage.
      Budget: 49 bytes a round.

      round            live  bytes sent   discarded     garbage      missed  filters
      1                 240           0           0          76          76  0 sent
      2                 240           0           0          76          76  0 sent

      No live piece was discarded.

      """
    expect run_command(arguments) == CommandResult { stdout }
  })
}

test "a table with exactly a bit for each marked piece covers the whole node" with scenarios {
  with_tool(() => {
    arguments = "--nodes 1 --submissions 52 --activity 0 --rounds 3 --budget 79 --faults 0"
    stdout = """
      Start: 316 pieces on 1 node, 76 of them garbage.
      Budget: 79 bytes a round.

      round            live  bytes sent   discarded     garbage      missed  filters
      1                 240          79          23          53          53  1 sent, 1 accepted
      2                 240          79          26          27          27  1 sent, 1 accepted
      3                 240          79          10          17          17  1 sent, 1 accepted

      No live piece was discarded.

      """
    expect run_command(arguments) == CommandResult { stdout }
  })
}

test "a small budget isn't spent where there's no garbage" with scenarios {
  with_tool(() => {
    arguments = "--submissions 2000 --withdrawn 0 --rounds 2 --budget 60"
    stdout = """
      Start: 12,585 pieces on 8 nodes, 0 of them garbage.
      Budget: 60 bytes a round.

      round            live  bytes sent   discarded     garbage      missed  filters
      1              18,717           0           0           0           0  0 sent
      2              25,190           0           0           0           0  0 sent

      No live piece was discarded.

      """
    expect run_command(arguments) == CommandResult { stdout }
  })
}

test "whole filters share a budget among busy nodes" with scenarios {
  with_tool(() => {
    arguments = "--nodes 3 --submissions 2000 --activity 100 --rounds 3 "
      + "--budget 6000 --faults 0 --by-node"
    stdout = """
      Start: 12,585 pieces on 3 nodes, 2,854 of them garbage.
      Budget: 6,000 bytes a round.

      round            live  bytes sent   discarded     garbage      missed  filters
      1              10,170       6,000       2,564         464         276  3 sent, 3 accepted
        node 0        5,637       3,320       1,443         247         146  1 sent, 1 accepted
        node 1        3,386       1,968         836         165         105  1 sent, 1 accepted
        node 2        1,147         712         285          52          25  1 sent, 1 accepted
      2              10,654       6,000         412         174          52  3 sent, 3 accepted
        node 0        5,906       3,232         215         102          32  1 sent, 1 accepted
        node 1        3,549       2,063         152          52          13  1 sent, 1 accepted
        node 2        1,199         705          45          20           7  1 sent, 1 accepted
      3              11,118       6,000         157         165          15  3 sent, 3 accepted
        node 0        6,188       3,371          92          91           8  1 sent, 1 accepted
        node 1        3,687       1,936          47          54           5  1 sent, 1 accepted
        node 2        1,243         693          18          20           2  1 sent, 1 accepted

      No live piece was discarded.

      """
    expect run_command(arguments) == CommandResult { stdout }
  })
}

test "the default city dwindles as README.md shows" with scenarios {
  with_tool(() => {
    arguments = "--activity 0 --rounds 6 --faults 10"
    stdout = """
      Start: 631,025 pieces on 8 nodes, 142,396 of them garbage.
      Budget: 200,000 bytes a round.

      round            live  bytes sent   discarded     garbage      missed  filters
      1             488,629     200,000      87,585      54,811      54,811  8 sent, 6 accepted, 1 misaddressed
      2             488,629     200,000      27,016      27,795      27,795  8 sent, 7 accepted, 1 damaged
      3             488,629     200,000      25,017       2,778       2,778  8 sent, 8 accepted
      4             488,629     200,000       2,079         699         699  8 sent, 7 accepted, 1 misaddressed
      5             488,629     200,000         574         125         125  8 sent, 8 accepted
      6             488,629     200,000          83          42          42  8 sent, 7 accepted, 1 damaged

      No live piece was discarded.

      """
    expect run_command(arguments) == CommandResult { stdout }
  })
}

test "a table with a byte less is partial, whatever becomes of it" with scenarios {
  with_tool(() => {
    arguments = "--nodes 1 --submissions 52 --activity 0 --rounds 6 --budget 78 --faults 100"
    stdout = """
      Start: 316 pieces on 1 node, 76 of them garbage.
      Budget: 78 bytes a round.

      round            live  bytes sent   discarded     garbage      missed  filters
      1                 240          78           0          76          76  1 sent (1 partial)
      2                 240          78           0          76          76  1 sent (1 partial), 1 damaged
      3                 240          78           0          76          76  1 sent (1 partial), 1 damaged
      4                 240          78           0          76          76  1 sent (1 partial), 1 damaged
      5                 240          78           0          76          76  1 sent (1 partial)
      6                 240          78           0          76          76  1 sent (1 partial), 1 damaged

      No live piece was discarded.

      """
    expect run_command(arguments) == CommandResult { stdout }
  })
}

test "two marked pieces too many make a filter partial, in a node's row too" with scenarios {
  with_tool(() => {
    arguments =
      "--nodes 1 --submissions 53 --activity 0 --rounds 2 --budget 79 --faults 100 --by-node"
    stdout = """
      Start: 318 pieces on 1 node, 76 of them garbage.
      Budget: 79 bytes a round.

      round            live  bytes sent   discarded     garbage      missed  filters
      1                 242          79           0          76          76  1 sent (1 partial)
        node 0          242          79           0          76          76  1 sent (1 partial)
      2                 242          79           0          76          76  1 sent (1 partial), 1 damaged
        node 0          242          79           0          76          76  1 sent (1 partial), 1 damaged

      No live piece was discarded.

      """
    expect run_command(arguments) == CommandResult { stdout }
  })
}

test "the smallest filter is partial, and deletes nothing if it's mishandled" with scenarios {
  with_tool(() => {
    arguments = "--nodes 1 --submissions 5000 --activity 200 --rounds 5 "
      + "--budget 50 --faults 100 --seed 7 --clock-error 21600s"
    stdout = """
      Start: 31,412 pieces on 1 node, 6,991 of them garbage.
      Budget: 50 bytes a round.

      round            live  bytes sent   discarded     garbage      missed  filters
      1              25,347          50           0       7,366       6,959  1 sent (1 partial)
      2              26,414          50           0       7,589       7,337  1 sent (1 partial), 1 damaged
      3              27,348          50           0       7,862       7,553  1 sent (1 partial)
      4              28,216          50           0       8,209       7,840  1 sent (1 partial)
      5              29,248          50           0       8,449       8,205  1 sent (1 partial)

      No live piece was discarded.

      """
    expect run_command(arguments) == CommandResult { stdout }
  })
}

test "a budget may have a unit" with scenarios {
  with_tool(() => {
    (written, meant) = each(("1", "1 byte"), ("64K", "64,000 bytes"), ("2Mi", "2,097,152 bytes"))
    result = run_command("--submissions 0 --rounds 0 --budget {written}")
    expect result.stdout.lines()[1] == "Budget: {meant} a round."
  })
}

table WrongOption | arguments: Str                       | problem: Str {
  no_nodes        | "--nodes 0"                          | "--nodes must be 1 to 4294967295"
  percent         | "--faults 101"                       | "--faults must be 0 to 100"
  budget          | "--budget=-1"                        | "--budget must be a number of bytes, such as 900, 64K or 2Mi"
  interval        | "--interval 0s"                      | "--interval: has to be more than 0s"
  clock_error     | "--interval 4s --clock-error 1001ms" | "--clock-error can't be more than a quarter of --interval, or filters could expire unused"
  lone_list       | "--list"                             | "--list needs --history"
  too_long        | "--rounds 7000000"                   | "--rounds and --interval make a run that's longer than 18,000 years"
}

test "the greatest clock error and the longest run are accepted, and no more" with scenarios {
  with_tool(() => {
    (arguments, exit_code) = each(
      ("--interval 4s --clock-error 1s", 0),
      ("--interval 4s --clock-error 1000001us", 2),
      ("--interval 40000000h --rounds 2", 0),
      ("--interval 40000000h --rounds 3", 2),
    )

    expect run_command("--submissions 10 --activity 1 {arguments}").exit_code == exit_code
  })
}

test "a wrong option is refused before any work" with scenarios {
  with_tool(() => {
    for wrong in WrongOption.all {
      expect run_command(wrong.arguments)
        == CommandResult { exit_code: 2, stderr: "bloomsweep: {wrong.problem} (see --help)\n" }
    }
  })
}

test "a lost piece ends the run with that round, and the exit code is 1" {
  chosen = Options {
    nodes: 2,
    submissions: 300,
    activity: 0,
    rounds: 3,
    by_node: false,
    list: false,
  }

  var simulation = Simulation(chosen.scenario())
  victim = each(0, 1)
  live = simulation.city.audit(Moment.epoch())[victim].live
  sabotage(edit simulation, u32(victim))
  expect run(edit simulation, chosen) == 1

  [_opening, row, blank, closing] =
    Console.print.calls.map(call => call.args.t) else panic("one round ran")
  expect row.starts_with("1 ")
  expect blank == "" and closing == "Failed: {live.with_commas()} live pieces discarded."
}

test "a single lost piece is enough to fail the run" {
  var losses = Set<Int>()
  for seed in 0..20 {
    chosen = Options {
      nodes: 2,
      submissions: 1,
      activity: 0,
      seed: u64(seed),
      by_node: false,
      list: false,
    }

    var simulation = Simulation(chosen.scenario())
    live = simulation.city.audit(Moment.epoch())[1].live
    sabotage(edit simulation, 1)
    expect run(edit simulation, chosen) == if live == 0 { 0 } else { 1 }
    losses.add(live)
  }

  expect losses.has(0) and losses.has(1)
}

test "a history meets the seed's faults, and its late events are counted" with scenarios {
  with_tool(() => {
    arguments = "--history history.txt --rounds 2 --faults 50 --seed 3"
    history = """
      0s upload a one 0 1 2 3 4 5 6 7
      0s upload b two 7 7 0
      1h withdraw a
      1h publish b
      1w attach c one
      1w publish c

      """
    write_file("history.txt", history)
    stdout = """
      Start: 11 pieces on 8 nodes, 8 of them garbage.
      Budget: 200,000 bytes a round.

      round            live  bytes sent   discarded     garbage      missed  filters
      1                   3         403           4           4           4  8 sent, 4 accepted, 2 misaddressed
      2                   3         202           2           2           2  4 sent, 2 accepted, 1 outdated

      Not played: 2 events after the last round.
      No live piece was discarded.

      """
    expect run_command(arguments) == CommandResult { stdout }
  })
}

test "an empty history is an empty city" with scenarios {
  with_tool(() => {
    expect run_command("--history -", input: each("", "\r\n# Nothing yet.\r\n"))
      == run_command("--submissions 0 --activity 0")
  })
}

test "with no rounds, only the events before round 1 are played" with scenarios {
  with_tool(() => {
    input = "0s upload a f 0 0\n24h withdraw a\n"
    lines = run_command("--history - --rounds 0", input: input).stdout.lines()
    expect lines[0] == "Start: 2 pieces on 8 nodes, 0 of them garbage."
    expect lines[4..]
      == ["", "Not played: 1 event after the last round.", "No live piece was discarded."]
  })
}

test "a bad line is refused, even if it wouldn't be played" with scenarios {
  with_tool(() => {
    history = """
      # The last two lines are both bad.
      0s upload a f 0

      1h publish a
      9d attach a f
      9d upload b g 8

      """
    write_file("history.txt", history)
    expect run_command("--history history.txt --rounds 1")
      == CommandResult { exit_code: 2, stderr: "bloomsweep: line 5: the draft a is closed\n" }
  })
}

test "a history may name just the nodes that --nodes allows" with scenarios {
  with_tool(() => {
    (nodes, exit_code) = each((8, 2), (9, 0))
    expect run_command("--history - --nodes {nodes}", input: "0s upload a f 8").exit_code
      == exit_code
  })
}

test "a history that can't be read is named" with scenarios {
  with_tool(() => {
    stderr = "bloomsweep: can't read --history: \"gone.txt\": no such file or folder\n"
    expect run_command("--history gone.txt") == CommandResult { exit_code: 2, stderr }
  })
}

test "a made-up city's options are refused with a history, even at their defaults" with scenarios {
  with_tool(() => {
    (option, value) = each(("--submissions", 100_000), ("--activity", 1000), ("--withdrawn", 25))
    write_file("history.txt", "0s upload a f 0\n")
    stderr = "bloomsweep: {option} can't be used with --history (see --help)\n"
    expect run_command("--history history.txt {option} {value}")
      == CommandResult { exit_code: 2, stderr }
  })
}

test "the list follows a shared file, and one that's swept and then reused" with scenarios {
  with_tool(() => {
    arguments = "--history history.txt --nodes 3 --rounds 3 --faults 0 --list"
    history = """
      # Ann and Bob share a plan. Cy withdraws, and Di later reuses his photo.
      0s   upload ann plan.pdf 0 2 2
      1h   upload cy photo.jpg 2 1
      2h   upload cy letter.txt 0
      3h   attach bob plan.pdf
      4h   withdraw ann
      5h   withdraw cy

      2d20h  withdraw bob
      3d1h   attach di photo.jpg
      3d2h   publish di

      """
    write_file("history.txt", history)
    stdout = """
      Start: 6 pieces on 3 nodes, 3 of them garbage.
      Budget: 200,000 bytes a round.

      round            live  bytes sent   discarded     garbage      missed  filters
      1                   3         153           3           0           0  3 sent, 3 accepted
        discarded: photo.jpg piece 1, node 2
        discarded: photo.jpg piece 2, node 1
        discarded: letter.txt piece 1, node 0
      2                   0           0           0           3           0  0 sent
      3                   2         150           3           0           0  3 sent, 3 accepted
        discarded: plan.pdf piece 1, node 0
        discarded: plan.pdf piece 2, node 2
        discarded: plan.pdf piece 3, node 2
        uploaded again: photo.jpg piece 1, node 2
        uploaded again: photo.jpg piece 2, node 1

      No live piece was discarded.

      """
    expect run_command(arguments) == CommandResult { stdout }
  })
}

test "a piece's lines go as they happened, after the nodes' rows" with scenarios {
  with_tool(() => {
    arguments = "--history - --nodes 2 --rounds 2 --faults 0 --clock-error 0s --by-node --list"
    input = [
      "0s upload a zebra 1 0",
      "0s\tupload\ta\tapple\t0",
      "0s upload a a 1",
      "0s withdraw a",
      "  # Reattached as marking begins, and withdrawn at once.",
      "24h attach b apple",
      "24h withdraw b",
      "44h attach c zebra",
      "44h attach c zebra",
    ].join("\r\n")
    stdout = """
      Start: 4 pieces on 2 nodes, 4 of them garbage.
      Budget: 200,000 bytes a round.

      round            live  bytes sent   discarded     garbage      missed  filters
      1                   2         100           3           1           0  2 sent, 2 accepted
        node 0            1          50           1           1           0  1 sent, 1 accepted
        node 1            1          50           2           0           0  1 sent, 1 accepted
        discarded: zebra piece 1, node 1
        uploaded again: zebra piece 1, node 1
        discarded: zebra piece 2, node 0
        uploaded again: zebra piece 2, node 0
        discarded: a piece 1, node 1
      2                   2          51           1           0           0  1 sent, 1 accepted
        node 0            1          51           1           0           0  1 sent, 1 accepted
        node 1            1           0           0           0           0  0 sent
        discarded: apple piece 1, node 0

      No live piece was discarded.

      """
    expect run_command(arguments, input: input) == CommandResult { stdout }
  })
}

test "a recent upload waits a round, and what's left comes before what isn't played"
    with scenarios {
  with_tool(() => {
    arguments = "--history history.txt --nodes 1 --rounds 2 --faults 0 --clock-error 1h --list"
    history = """
      22h59m59s upload a early 0
      23h upload a late 0
      23h withdraw a
      2d23h59m59s upload b last 0
      2d23h59m59s withdraw b
      3d upload c never 0

      """
    write_file("history.txt", history)
    stdout = """
      Start: 2 pieces on 1 node, 2 of them garbage.
      Budget: 200,000 bytes a round.

      round            live  bytes sent   discarded     garbage      missed  filters
      1                   0          50           1           1           1  1 sent, 1 accepted
        discarded: early piece 1, node 0
      2                   0          50           1           1           0  1 sent, 1 accepted
        discarded: late piece 1, node 0

      Left: last piece 1, node 0
      Not played: 1 event after the last round.
      No live piece was discarded.

      """
    expect run_command(arguments) == CommandResult { stdout }
  })
}

test "a file that moves behind marking's back is spared" with scenarios {
  with_tool(() => {
    arguments = "--history history.txt --nodes 1 --rounds 1 --faults 0 --clock-error 6h --list"
    history = """
      0s upload old moved 0 0
      0s upload old dropped 0
      0s upload new own 0
      # Marking has passed "new", and has yet to reach "old".
      24h10m attach new moved
      24h10m withdraw old

      """
    write_file("history.txt", history)
    stdout = """
      Start: 4 pieces on 1 node, 0 of them garbage.
      Budget: 200,000 bytes a round.

      round            live  bytes sent   discarded     garbage      missed  filters
      1                   3          51           1           0           0  1 sent, 1 accepted
        discarded: dropped piece 1, node 0

      No live piece was discarded.

      """
    expect run_command(arguments) == CommandResult { stdout }
  })
}

test "the list names what partial filters discard, and what they leave" with scenarios {
  with_tool(() => {
    arguments = "--history history.txt --nodes 1 --rounds 4 --faults 0 --budget 50 --list"
    history = """
      0s upload kept map 0 0 0 0 0 0 0 0 0 0 0 0
      0s publish kept
      0s upload gone scan 0 0 0 0 0 0 0 0 0 0
      0s withdraw gone

      """
    write_file("history.txt", history)
    stdout = """
      Start: 22 pieces on 1 node, 10 of them garbage.
      Budget: 50 bytes a round.

      round            live  bytes sent   discarded     garbage      missed  filters
      1                  12          50           2           8           8  1 sent (1 partial), 1 accepted
        discarded: scan piece 6, node 0
        discarded: scan piece 10, node 0
      2                  12          50           2           6           6  1 sent (1 partial), 1 accepted
        discarded: scan piece 5, node 0
        discarded: scan piece 9, node 0
      3                  12          50           0           6           6  1 sent (1 partial), 1 accepted
      4                  12          50           2           4           4  1 sent (1 partial), 1 accepted
        discarded: scan piece 3, node 0
        discarded: scan piece 8, node 0

      Left: scan piece 1, node 0
      Left: scan piece 2, node 0
      Left: scan piece 4, node 0
      Left: scan piece 7, node 0
      No live piece was discarded.

      """
    expect run_command(arguments) == CommandResult { stdout }
  })
}

test "a reopened draft is live again, and another withdrawn one is still swept" with scenarios {
  with_tool(() => {
    arguments = "--history history.txt --nodes 3 --rounds 1 --faults 0 --list"
    history = """
      0s upload ann plan.pdf 0 2 2
      0s upload bob map.png 1
      2h withdraw ann
      3h withdraw bob
      5h reopen ann

      """
    write_file("history.txt", history)
    stdout = """
      Start: 4 pieces on 3 nodes, 1 of them garbage.
      Budget: 200,000 bytes a round.

      round            live  bytes sent   discarded     garbage      missed  filters
      1                   3          50           1           0           0  1 sent, 1 accepted
        discarded: map.png piece 1, node 1

      No live piece was discarded.

      """
    expect run_command(arguments) == CommandResult { stdout }
  })
}

test "a reopened draft has its uploaded and attached files, and can take more" with scenarios {
  with_tool(() => {
    arguments = "--history - --nodes 2 --rounds 2 --faults 0 --by-node --list"
    input = """
      0s upload ann plan.pdf 0 1
      1h upload bob map.png 1
      2h attach ann map.png
      3h upload cy note.txt 0
      40h withdraw ann
      41h withdraw bob
      41h withdraw cy
      43h reopen ann
      44h upload ann photo.jpg 0 0
      45h publish ann

      """
    stdout = """
      Start: 4 pieces on 2 nodes, 0 of them garbage.
      Budget: 200,000 bytes a round.

      round            live  bytes sent   discarded     garbage      missed  filters
      1                   5           0           0           1           0  0 sent
        node 0            3           0           0           1           0  0 sent
        node 1            2           0           0           0           0  0 sent
      2                   5          53           1           0           0  1 sent, 1 accepted
        node 0            3          53           1           0           0  1 sent, 1 accepted
        node 1            2           0           0           0           0  0 sent
        discarded: note.txt piece 1, node 0

      No live piece was discarded.

      """
    expect run_command(arguments, input: input) == CommandResult { stdout }
  })
}

test "a draft that's reopened and withdrawn again leaves all its files as garbage" with scenarios {
  with_tool(() => {
    arguments = "--history history.txt --nodes 2 --rounds 1 --faults 0 --list"
    history = """
      0s upload ann plan.pdf 0 1
      1h attach ann plan.pdf
      1h withdraw ann
      1h reopen ann
      2h upload ann map.png 1
      3h withdraw ann
      4h reopen ann
      5h withdraw ann
      6h upload bob note.txt 0
      7h withdraw bob
      8h attach cy note.txt
      9h withdraw cy

      """
    write_file("history.txt", history)
    stdout = """
      Start: 4 pieces on 2 nodes, 4 of them garbage.
      Budget: 200,000 bytes a round.

      round            live  bytes sent   discarded     garbage      missed  filters
      1                   0         100           4           0           0  2 sent, 2 accepted
        discarded: plan.pdf piece 1, node 0
        discarded: plan.pdf piece 2, node 1
        discarded: map.png piece 1, node 1
        discarded: note.txt piece 1, node 0

      No live piece was discarded.

      """
    expect run_command(arguments) == CommandResult { stdout }
  })
}

test "reopening a draft leaves the one that shares its file withdrawn" with scenarios {
  with_tool(() => {
    arguments = "--history history.txt --nodes 2 --rounds 2 --faults 0 --list"
    history = """
      0s upload ann plan.pdf 0 1
      1h upload ann map.png 1
      2h attach bob map.png
      40h withdraw ann
      41h withdraw bob
      42h reopen bob

      """
    write_file("history.txt", history)
    stdout = """
      Start: 3 pieces on 2 nodes, 0 of them garbage.
      Budget: 200,000 bytes a round.

      round            live  bytes sent   discarded     garbage      missed  filters
      1                   1           0           0           2           0  0 sent
      2                   1         101           2           0           0  2 sent, 2 accepted
        discarded: plan.pdf piece 1, node 0
        discarded: plan.pdf piece 2, node 1

      No live piece was discarded.

      """
    expect run_command(arguments) == CommandResult { stdout }
  })
}

test "a reopen after the last round is only counted" with scenarios {
  with_tool(() => {
    arguments = "--history history.txt --nodes 2 --rounds 1 --faults 0 --list"
    history = """
      0s upload ann plan.pdf 0 1
      40h withdraw ann
      2d reopen ann

      """
    write_file("history.txt", history)
    stdout = """
      Start: 2 pieces on 2 nodes, 0 of them garbage.
      Budget: 200,000 bytes a round.

      round            live  bytes sent   discarded     garbage      missed  filters
      1                   0           0           0           2           0  0 sent

      Left: plan.pdf piece 1, node 0
      Left: plan.pdf piece 2, node 1
      Not played: 1 event after the last round.
      No live piece was discarded.

      """
    expect run_command(arguments) == CommandResult { stdout }
  })
}

test "a reopened draft that's been published can't be reopened" with scenarios {
  with_tool(() => {
    arguments = "--history history.txt"
    history = """
      0s upload ann plan.pdf 0
      1h withdraw ann
      2h reopen ann
      3h publish ann
      4h reopen ann

      """
    write_file("history.txt", history)
    stderr = "bloomsweep: line 5: the draft ann is published\n"
    expect run_command(arguments) == CommandResult { exit_code: 2, stderr }
  })
}

test "a second reopen is refused, even if it wouldn't be played" with scenarios {
  with_tool(() => {
    arguments = "--history history.txt --rounds 1"
    history = """
      0s upload ann plan.pdf 0
      1h withdraw ann
      2h reopen ann

      # long after the last round
      30d reopen ann

      """
    write_file("history.txt", history)
    stderr = "bloomsweep: line 6: the draft ann is already open\n"
    expect run_command(arguments) == CommandResult { exit_code: 2, stderr }
  })
}

test "a file can't be reopened" with scenarios {
  with_tool(() => {
    arguments = "--history -"
    input = """
      0s upload ann plan.pdf 0
      1h withdraw ann
      2h reopen ann
      3h reopen plan.pdf

      """
    stderr = "bloomsweep: line 4: unknown draft plan.pdf\n"
    expect run_command(arguments, input: input) == CommandResult { exit_code: 2, stderr }
  })
}
