// Whole runs that show how the options are read, and which are refused.
import server/scenarios { CommandResult, run_command, write_file }
import ./main { expect_refusal, expect_report, with_tool }

test "--help gives every option, with its default and its range" with scenarios {
  expect_report("--help", report: """
    usage: bloomsweep [options]
    Simulates a city's storage nodes, sweeps them by Bloom filter, and reports the garbage left after
    each round.
      --nodes N            storage nodes (1 to 4294967295) (8 by default)
      --submissions N      submissions before the first round, of about 6 pieces each (100000 by default) (at least 0)
      --activity N         new submissions in each round (1000 by default) (at least 0)
      --withdrawn PERCENT  the share of drafts that are withdrawn (25 by default) (0 to 100)
      --rounds N           rounds of marking and sweeping (8 by default)
      --budget BYTES       for each round's messages, as in 900, 64K or 2Mi (200000 by default)
      --interval TIME      from the start of one round to the next (86400s by default)
      --clock-error TIME   the most that a node's clock differs from the office's (300s by default)
      --faults PERCENT     the share of messages that the network mishandles (0 to 100) (5 by default)
      --seed N             chooses the city, the faults and the hashing (1 by default)
      --by-node            add a row for each node
      --history FILE       events to play in place of a made-up city (- for standard input)
      --list               name a history's pieces that are discarded, uploaded again or left as garbage
      -h, --help
    """)
}

test "--help says that a history's - is only input" with scenarios {
  with_tool(() => {
    result = run_command(each("--help", "-h"))
    expect result.exit_code == 0 and result.stderr == ""
    expect result.stdout.starts_with("usage: bloomsweep [options]\n")
    expect result.stdout.lines().has(
      "  --history FILE       events to play in place of a made-up city (- for standard input)"
    )
  })
}

test "a budget may have a unit" with scenarios {
  with_tool(() => {
    (written, meant) = each(("1", "1 byte"), ("64K", "64,000 bytes"), ("2Mi", "2,097,152 bytes"))
    result = run_command("--submissions 0 --rounds 0 --budget {written}")
    expect result.stdout.lines()[1] == "Budget: {meant} a round."
  })
}

table WrongOption | arguments: Str                          | problem: Str {
  no_nodes        | "--nodes 0"                             | "--nodes must be 1 to 4294967295"
  percent         | "--faults 101"                          | "--faults must be 0 to 100"
  budget          | "--budget=-1"                           | "--budget must be a number of bytes, such as 900, 64K or 2Mi, and at most 64Pi"
  huge_budget     | "--budget 65Pi"                         | "--budget must be a number of bytes, such as 900, 64K or 2Mi, and at most 64Pi"
  huge_interval   | "--list --interval 99999999w"           | "--interval is too large"
  huge_error      | "--clock-error=99999999w"               | "--clock-error is too large"
  huge_late_error | "--rounds 1 --clock-error=99999999w"    | "--clock-error is too large"
  no_unit         | "--interval 99999999"                   | "--interval has to be a length of time, such as 250ms, 30s or 1h30m"
  interval        | "--interval 0s"                         | "--interval: has to be more than 0s"
  clock_error     | "--interval 4s --clock-error 1001ms"    | "--clock-error can't be more than a quarter of --interval, or filters could expire unused"
  barely_over     | "--interval 4s --clock-error 1000001us" | "--clock-error can't be more than a quarter of --interval, or filters could expire unused"
  lone_list       | "--list"                                | "--list needs --history"
  too_long        | "--rounds 7000000"                      | "--rounds and --interval make a run that's longer than 18,000 years"
}

test "a wrong option is refused before any work" with scenarios {
  wrong = each(WrongOption.all)
  expect_refusal(wrong.arguments, reason: "{wrong.problem} (see --help)")
}

test "the greatest clock error and the longest run are accepted, and no more" with scenarios {
  with_tool(() => {
    (arguments, exit_code) = each(
      ("--interval 4s --clock-error 1s", 0),
      ("--interval 4s --clock-error 1000001us", 2),
      ("--interval 40000000h --rounds 2", 0),
      ("--interval 40000000h --rounds 3", 2),
    )

    expect run_command("--submissions 10 --activity 1 {arguments}").exit_code == exit_code
  })
}

test "a made-up city's options are refused with a history, even at their defaults" with scenarios {
  (option, value) = each(("--submissions", 100_000), ("--activity", 1000), ("--withdrawn", 25))
  expect_refusal(
    "--history history.txt {option} {value}",
    history: "0s upload a f 0\n",
    reason: "{option} can't be used with --history (see --help)",
  )
}

test "a second history is refused, and doesn't replace the first" with scenarios {
  with_tool(() => {
    arguments = "--history january.txt --history february.txt --rounds 31 --budget 0 --list"
    write_file("january.txt", "0s upload ann plan.pdf 0\n1h withdraw ann\n")
    write_file("february.txt", "31d upload bob map.png 0\n")
    stderr = "bloomsweep: --history was given twice (see --help)\n"
    expect run_command(arguments) == CommandResult { exit_code: 2, stderr }
  })
}

// The options come from --help, so that any new one is tried too.
test "every option with a value is refused if it's given twice, and no flag is" with scenarios {
  with_tool(() => {
    rows = run_command("--help").stdout.lines().filter(line => line.starts_with("  --"))
    expect rows.size >= 13
    for row in rows {
      (option, placeholder) = row.trim().cut_text("  ").0.cut(' ')
      if placeholder is none {
        expect run_command("--history - {option} {option}", input: "").exit_code == 0
        continue
      }

      value = if placeholder == "TIME" { "1h" } else { "1" }
      stderr = "bloomsweep: {option} was given twice (see --help)\n"
      for second in ["{option} {value}", "{option}=2{value}"] {
        expect run_command("{option} {value} --by-node {second}")
          == CommandResult { exit_code: 2, stderr }
      }
    }
  })
}
