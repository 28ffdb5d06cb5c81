test "a round's row adds up its nodes" {
  outcomes = [
    Outcome {
      sent_bytes: 1200,
      verdicts: [:outdated, :accepted],
      discarded: 30,
      holdings: Holdings { live: 4000, missed: 5, fresh: 60 },
    },
    Outcome { verdicts: [:outdated], holdings: Holdings { live: 1, missed: 2, fresh: 3 } },
  ]

  expect round_row(9, outcomes)
    == "9               4,001       1,200          30          70           7  "
      + "1 sent, 1 accepted, 2 outdated"
}

expect closing(1) == "Failed: 1 live piece discarded."
expect closing(2) == "Failed: 2 live pieces discarded."
