// Whole runs that show how a history is read and played, and which histories are refused.
import server/scenarios { CommandResult, run_command }
import ./main { expect_refusal, expect_report, with_tool }

test "a history meets the seed's faults, and its late events are counted" with scenarios {
  expect_report(
    "--history history.txt --rounds 2 --faults 50 --seed 3",
    history: """
      0s upload a one 0 1 2 3 4 5 6 7
      0s upload b two 7 7 0
      1h withdraw a
      1h publish b
      1w attach c one
      1w publish c

      """,
    report: """
      Start: 11 pieces on 8 nodes, 8 of them garbage.
      Budget: 200,000 bytes a round.

      round            live  bytes sent   discarded     garbage      missed  filters
      1                   3         403           4           4           4  8 sent, 4 accepted, 2 misaddressed
      2                   3         202           2           2           2  4 sent, 2 accepted, 1 outdated

      Not played: 2 events after the last round.
      No live piece was discarded.
      """,
  )
}

test "an empty history is an empty city" with scenarios {
  with_tool(() => {
    expect run_command("--history -", input: each("", "\r\n# Nothing yet.\r\n"))
      == run_command("--submissions 0 --activity 0")
  })
}

test "with no rounds, only the events before round 1 are played" with scenarios {
  with_tool(() => {
    input = "0s upload a f 0 0\n24h withdraw a\n"
    lines = run_command("--history - --rounds 0", input: input).stdout.lines()
    expect lines[0] == "Start: 2 pieces on 8 nodes, 0 of them garbage."
    expect lines[4..]
      == ["", "Not played: 1 event after the last round.", "No live piece was discarded."]
  })
}

test "a history that can't be read is named" with scenarios {
  expect_refusal(
    "--history gone.txt",
    reason: "can't read --history: \"gone.txt\": no such file or folder",
  )
}

test "a bad line is refused, even if it wouldn't be played" with scenarios {
  expect_refusal(
    "--history history.txt --rounds 1",
    history: """
      # The last two lines are both bad.
      0s upload a f 0

      1h publish a
      9d attach a f
      9d upload b g 8

      """,
    reason: "line 5: the draft a is closed",
  )
}

test "a time that's out of order is reported before a later line's bad node" with scenarios {
  expect_refusal(
    "--history - --nodes 2",
    history: "2h upload ann plan.pdf 0\n1h withdraw ann\n3h upload bob map.png 2\n",
    reason: "line 2: the time 1h is before the previous event's",
  )
}

test "a history may name just the nodes that --nodes allows" with scenarios {
  with_tool(() => {
    (nodes, exit_code) = each((8, 2), (9, 0))
    expect run_command("--history - --nodes {nodes}", input: "0s upload a f 8").exit_code
      == exit_code
  })
}

test "a history's time that's too large is said to be" with scenarios {
  expect_refusal(
    "--history -",
    history: "99999999w upload ann plan.pdf 0\n",
    reason: "line 1: the time 99999999w is too large",
  )
}

test "a reopened draft that's been published can't be reopened" with scenarios {
  expect_refusal(
    "--history history.txt",
    history: """
      0s upload ann plan.pdf 0
      1h withdraw ann
      2h reopen ann
      3h publish ann
      4h reopen ann

      """,
    reason: "line 5: the draft ann is published",
  )
}

test "a second reopen is refused, even if it wouldn't be played" with scenarios {
  expect_refusal(
    "--history history.txt --rounds 1",
    history: """
      0s upload ann plan.pdf 0
      1h withdraw ann
      2h reopen ann

      # long after the last round
      30d reopen ann

      """,
    reason: "line 6: the draft ann is already open",
  )
}

test "a file can't be reopened" with scenarios {
  expect_refusal(
    "--history -",
    history: """
      0s upload ann plan.pdf 0
      1h withdraw ann
      2h reopen ann
      3h reopen plan.pdf

      """,
    reason: "line 4: unknown draft plan.pdf",
  )
}

test "a name with terminal codes is refused, and they aren't printed" with scenarios {
  name = "\u{1b}[2K\u{1b}[A\u{1b}[Kmap.png"
  expect_refusal(
    "--history - --rounds 0 --list",
    history: "0s upload a plan.pdf 0\n0s upload a {name} 0\n0s withdraw a\n",
    reason: "line 2: it has the control character 0x1b",
  )
}

test "a history whose lines end in a lone CR isn't taken for one comment" with scenarios {
  expect_refusal(
    "--history history.txt --list",
    history: "# January\r0s upload ann plan.pdf 0\r1h withdraw ann\r",
    reason: "line 1: it has the control character 0x0d",
  )
}

test "a control character is refused wherever it is in a history, and never printed"
    with scenarios {
  with_tool(() => {
    history = "0s upload a f 0\r\n # b\n\n\t1h withdraw a"
    at = each(0..=history.size)
    (before, after) = (history[..at], history[at..])
    for code in 0..=0x9f {
      if code is '\t' | '\n' | 32..=126 { continue }
      control = Char.of(u32(code)) else panic("it's a character")
      result = run_command("--history - --rounds 0 --list", input: "{before}{control}{after}")
      if control == '\r' and after.starts_with("\n") and not before.ends_with("\r") {
        expect result.exit_code == 0  // It has made a CRLF.
        continue
      }

      // If it has split a CRLF, the CR is the line's first control character.
      first = if before.ends_with("\r") { 13 } else { code }
      problem = "it has the control character 0x{first.hex(2)}"
      stderr = "bloomsweep: line {before.count("\n") + 1}: {problem}\n"
      expect result == CommandResult { exit_code: 2, stderr }
    }
  })
}
