// Whole runs with `--list`, whose listing shows what becomes of each piece of a history.
import server/scenarios
import ./main { expect_report }

test "the listing follows a shared file, and one that's swept and then reused" with scenarios {
  expect_report(
    "--history history.txt --nodes 3 --rounds 3 --faults 0 --list",
    history: """
      # Ann and Bob share a plan. Cy withdraws, and Di later reuses his photo.
      0s   upload ann plan.pdf 0 2 2
      1h   upload cy photo.jpg 2 1
      2h   upload cy letter.txt 0
      3h   attach bob plan.pdf
      4h   withdraw ann
      5h   withdraw cy

      2d20h  withdraw bob
      3d1h   attach di photo.jpg
      3d2h   publish di

      """,
    report: """
      Start: 6 pieces on 3 nodes, 3 of them garbage.
      Budget: 200,000 bytes a round.

      round            live  bytes sent   discarded     garbage      missed  filters
      1                   3         153           3           0           0  3 sent, 3 accepted
        discarded: photo.jpg piece 1, node 2
        discarded: photo.jpg piece 2, node 1
        discarded: letter.txt piece 1, node 0
      2                   0           0           0           3           0  0 sent
      3                   2         150           3           0           0  3 sent, 3 accepted
        discarded: plan.pdf piece 1, node 0
        discarded: plan.pdf piece 2, node 2
        discarded: plan.pdf piece 3, node 2
        uploaded again: photo.jpg piece 1, node 2
        uploaded again: photo.jpg piece 2, node 1

      No live piece was discarded.
      """,
  )
}

test "a piece's lines go as they happened, after the nodes' rows" with scenarios {
  expect_report(
    "--history - --nodes 2 --rounds 2 --faults 0 --clock-error 0s --by-node --list",
    history: [
      "0s upload a zebra 1 0",
      "0s\tupload\ta\tapple\t0",
      "0s upload a a 1",
      "0s withdraw a",
      "  # Reattached as marking begins, and withdrawn at once.",
      "24h attach b apple",
      "24h withdraw b",
      "44h attach c zebra",
      "44h attach c zebra",
    ].join("\r\n"),
    report: """
      Start: 4 pieces on 2 nodes, 4 of them garbage.
      Budget: 200,000 bytes a round.

      round            live  bytes sent   discarded     garbage      missed  filters
      1                   2         100           3           1           0  2 sent, 2 accepted
        node 0            1          50           1           1           0  1 sent, 1 accepted
        node 1            1          50           2           0           0  1 sent, 1 accepted
        discarded: zebra piece 1, node 1
        uploaded again: zebra piece 1, node 1
        discarded: zebra piece 2, node 0
        uploaded again: zebra piece 2, node 0
        discarded: a piece 1, node 1
      2                   2          51           1           0           0  1 sent, 1 accepted
        node 0            1          51           1           0           0  1 sent, 1 accepted
        node 1            1           0           0           0           0  0 sent
        discarded: apple piece 1, node 0

      No live piece was discarded.
      """,
  )
}

test "a recent upload waits a round, and what's left comes before what isn't played"
    with scenarios {
  expect_report(
    "--history history.txt --nodes 1 --rounds 2 --faults 0 --clock-error 1h --list",
    history: """
      22h59m59s upload a early 0
      23h upload a late 0
      23h withdraw a
      2d23h59m59s upload b last 0
      2d23h59m59s withdraw b
      3d upload c never 0

      """,
    report: """
      Start: 2 pieces on 1 node, 2 of them garbage.
      Budget: 200,000 bytes a round.

      round            live  bytes sent   discarded     garbage      missed  filters
      1                   0          50           1           1           1  1 sent, 1 accepted
        discarded: early piece 1, node 0
      2                   0          50           1           1           0  1 sent, 1 accepted
        discarded: late piece 1, node 0

      Left: last piece 1, node 0
      Not played: 1 event after the last round.
      No live piece was discarded.
      """,
  )
}

test "a round has its last microsecond's events, even if its steps don't divide it" with scenarios {
  expect_report(
    "--history - --nodes 1 --rounds 1 --interval 63us --clock-error 0s --budget 0 --list",
    history: """
      62us upload ann before 0
      63us upload ann first 0
      125us upload ann last 0
      125us withdraw ann
      126us reopen ann

      """,
    report: """
      Start: 1 piece on 1 node, 0 of them garbage.
      Budget: 0 bytes a round.

      round            live  bytes sent   discarded     garbage      missed  filters
      1                   0           0           0           3           0  0 sent

      Left: before piece 1, node 0
      Left: first piece 1, node 0
      Left: last piece 1, node 0
      Not played: 1 event after the last round.
      No live piece was discarded.
      """,
  )
}

test "a file that moves behind marking's back is spared" with scenarios {
  expect_report(
    "--history history.txt --nodes 1 --rounds 1 --faults 0 --clock-error 6h --list",
    history: """
      0s upload old moved 0 0
      0s upload old dropped 0
      0s upload new own 0
      # Marking has passed "new", and has yet to reach "old".
      24h10m attach new moved
      24h10m withdraw old

      """,
    report: """
      Start: 4 pieces on 1 node, 0 of them garbage.
      Budget: 200,000 bytes a round.

      round            live  bytes sent   discarded     garbage      missed  filters
      1                   3          51           1           0           0  1 sent, 1 accepted
        discarded: dropped piece 1, node 0

      No live piece was discarded.
      """,
  )
}

test "the listing names what partial filters discard, and what they leave" with scenarios {
  expect_report(
    "--history history.txt --nodes 1 --rounds 4 --faults 0 --budget 50 --list",
    history: """
      0s upload kept map 0 0 0 0 0 0 0 0 0 0 0 0
      0s publish kept
      0s upload gone scan 0 0 0 0 0 0 0 0 0 0
      0s withdraw gone

      """,
    report: """
      Start: 22 pieces on 1 node, 10 of them garbage.
      Budget: 50 bytes a round.

      round            live  bytes sent   discarded     garbage      missed  filters
      1                  12          50           2           8           8  1 sent (1 partial), 1 accepted
        discarded: scan piece 6, node 0
        discarded: scan piece 10, node 0
      2                  12          50           2           6           6  1 sent (1 partial), 1 accepted
        discarded: scan piece 5, node 0
        discarded: scan piece 9, node 0
      3                  12          50           0           6           6  1 sent (1 partial), 1 accepted
      4                  12          50           2           4           4  1 sent (1 partial), 1 accepted
        discarded: scan piece 3, node 0
        discarded: scan piece 8, node 0

      Left: scan piece 1, node 0
      Left: scan piece 2, node 0
      Left: scan piece 4, node 0
      Left: scan piece 7, node 0
      No live piece was discarded.
      """,
  )
}

test "a history may have a byte-order mark, times in any unit and no final newline" with scenarios {
  expect_report(
    "--history history.txt --nodes 2 --rounds 1 --faults 0 --budget 2Ki --list",
    history: """
      \u{feff}0 upload ann plan.pdf 0 1
      1.5h upload bob map.png 1
      90m withdraw ann
      1d upload bob note.txt 0
      """,
    report: """
      Start: 3 pieces on 2 nodes, 2 of them garbage.
      Budget: 2,048 bytes a round.

      round            live  bytes sent   discarded     garbage      missed  filters
      1                   2         101           2           0           0  2 sent, 2 accepted
        discarded: plan.pdf piece 1, node 0
        discarded: plan.pdf piece 2, node 1

      No live piece was discarded.
      """,
  )
}

test "odd names with no control character are listed as they're written" with scenarios {
  expect_report(
    "--history history.txt --nodes 2 --rounds 0 --list",
    history: [
      "#\tOdd names, with no control character.\r\n",
      "0s\tupload zoë scans\\plan.pdf 0\r\n",
      "0s upload zoë Łódź\u{a0}€.png 1\r\n",
      "0s withdraw zoë\r\n",
    ].join(""),
    report: """
      Start: 2 pieces on 2 nodes, 2 of them garbage.
      Budget: 200,000 bytes a round.

      round            live  bytes sent   discarded     garbage      missed  filters

      Left: scans\\plan.pdf piece 1, node 0
      Left: Łódź\u{a0}€.png piece 1, node 1
      No live piece was discarded.
      """,
  )
}

test "a reopened draft is live again, and another withdrawn one is still swept" with scenarios {
  expect_report(
    "--history history.txt --nodes 3 --rounds 1 --faults 0 --list",
    history: """
      0s upload ann plan.pdf 0 2 2
      0s upload bob map.png 1
      2h withdraw ann
      3h withdraw bob
      5h reopen ann

      """,
    report: """
      Start: 4 pieces on 3 nodes, 1 of them garbage.
      Budget: 200,000 bytes a round.

      round            live  bytes sent   discarded     garbage      missed  filters
      1                   3          50           1           0           0  1 sent, 1 accepted
        discarded: map.png piece 1, node 1

      No live piece was discarded.
      """,
  )
}

test "a reopened draft has its uploaded and attached files, and can take more" with scenarios {
  expect_report(
    "--history - --nodes 2 --rounds 2 --faults 0 --by-node --list",
    history: """
      0s upload ann plan.pdf 0 1
      1h upload bob map.png 1
      2h attach ann map.png
      3h upload cy note.txt 0
      40h withdraw ann
      41h withdraw bob
      41h withdraw cy
      43h reopen ann
      44h upload ann photo.jpg 0 0
      45h publish ann

      """,
    report: """
      Start: 4 pieces on 2 nodes, 0 of them garbage.
      Budget: 200,000 bytes a round.

      round            live  bytes sent   discarded     garbage      missed  filters
      1                   5           0           0           1           0  0 sent
        node 0            3           0           0           1           0  0 sent
        node 1            2           0           0           0           0  0 sent
      2                   5          53           1           0           0  1 sent, 1 accepted
        node 0            3          53           1           0           0  1 sent, 1 accepted
        node 1            2           0           0           0           0  0 sent
        discarded: note.txt piece 1, node 0

      No live piece was discarded.
      """,
  )
}

test "a draft that's reopened and withdrawn again leaves all its files as garbage" with scenarios {
  expect_report(
    "--history history.txt --nodes 2 --rounds 1 --faults 0 --list",
    history: """
      0s upload ann plan.pdf 0 1
      1h attach ann plan.pdf
      1h withdraw ann
      1h reopen ann
      2h upload ann map.png 1
      3h withdraw ann
      4h reopen ann
      5h withdraw ann
      6h upload bob note.txt 0
      7h withdraw bob
      8h attach cy note.txt
      9h withdraw cy

      """,
    report: """
      Start: 4 pieces on 2 nodes, 4 of them garbage.
      Budget: 200,000 bytes a round.

      round            live  bytes sent   discarded     garbage      missed  filters
      1                   0         100           4           0           0  2 sent, 2 accepted
        discarded: plan.pdf piece 1, node 0
        discarded: plan.pdf piece 2, node 1
        discarded: map.png piece 1, node 1
        discarded: note.txt piece 1, node 0

      No live piece was discarded.
      """,
  )
}

test "reopening a draft leaves the one that shares its file withdrawn" with scenarios {
  expect_report(
    "--history history.txt --nodes 2 --rounds 2 --faults 0 --list",
    history: """
      0s upload ann plan.pdf 0 1
      1h upload ann map.png 1
      2h attach bob map.png
      40h withdraw ann
      41h withdraw bob
      42h reopen bob

      """,
    report: """
      Start: 3 pieces on 2 nodes, 0 of them garbage.
      Budget: 200,000 bytes a round.

      round            live  bytes sent   discarded     garbage      missed  filters
      1                   1           0           0           2           0  0 sent
      2                   1         101           2           0           0  2 sent, 2 accepted
        discarded: plan.pdf piece 1, node 0
        discarded: plan.pdf piece 2, node 1

      No live piece was discarded.
      """,
  )
}

test "a draft that's reopened mid-sweep gets back what's gone, and later all of it" with scenarios {
  expect_report(
    "--history history.txt --nodes 1 --rounds 3 --faults 0 --list",
    history: """
      0s upload ann plan.pdf 0 0 0 0
      1h withdraw ann
      31h reopen ann
      40h withdraw ann
      3d20h reopen ann

      """,
    report: """
      Start: 4 pieces on 1 node, 4 of them garbage.
      Budget: 200,000 bytes a round.

      round            live  bytes sent   discarded     garbage      missed  filters
      1                   0          50           2           4           0  1 sent, 1 accepted
        discarded: plan.pdf piece 3, node 0
        uploaded again: plan.pdf piece 3, node 0
        discarded: plan.pdf piece 4, node 0
        uploaded again: plan.pdf piece 4, node 0
      2                   0          50           4           0           0  1 sent, 1 accepted
        discarded: plan.pdf piece 1, node 0
        discarded: plan.pdf piece 2, node 0
        discarded: plan.pdf piece 3, node 0
        discarded: plan.pdf piece 4, node 0
      3                   4           0           0           0           0  0 sent
        uploaded again: plan.pdf piece 1, node 0
        uploaded again: plan.pdf piece 2, node 0
        uploaded again: plan.pdf piece 3, node 0
        uploaded again: plan.pdf piece 4, node 0

      No live piece was discarded.
      """,
  )
}

test "a reopen after the last round is only counted" with scenarios {
  expect_report(
    "--history history.txt --nodes 2 --rounds 1 --faults 0 --list",
    history: """
      0s upload ann plan.pdf 0 1
      40h withdraw ann
      2d reopen ann

      """,
    report: """
      Start: 2 pieces on 2 nodes, 0 of them garbage.
      Budget: 200,000 bytes a round.

      round            live  bytes sent   discarded     garbage      missed  filters
      1                   0           0           0           2           0  0 sent

      Left: plan.pdf piece 1, node 0
      Left: plan.pdf piece 2, node 1
      Not played: 1 event after the last round.
      No live piece was discarded.
      """,
  )
}
