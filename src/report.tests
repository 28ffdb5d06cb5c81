test "a round's row adds up its nodes" {
  outcomes = [
    Outcome {
      sent_bytes: 1200,
      verdicts: [:outdated, :accepted],
      discarded: 30,
      holdings: Holdings { live: 4000, missed: 5, fresh: 60 },
    },
    Outcome { verdicts: [:outdated], holdings: Holdings { live: 1, missed: 2, fresh: 3 } },
  ]

  expect round_row(9, outcomes)
    == "9               4,001       1,200          30          70           7  "
      + "1 sent, 1 accepted, 2 outdated"
}

test "partial filters are counted among those sent, and only named if there are any" {
  whole = Outcome { sent_bytes: 60, verdicts: [:accepted] }
  partial = Outcome { ..whole, was_sent_partial: true }
  expect filters([whole, whole, whole]) == "3 sent, 3 accepted"
  expect filters([whole, partial, whole]) == "3 sent (1 partial), 3 accepted"
  expect filters(List.filled(1000, Outcome { ..partial, verdicts: [] }))
    == "1,000 sent (1,000 partial)"
  expect node_row(0, [whole, partial]).ends_with("  1 sent, 1 accepted")
  expect node_row(1, [whole, partial]).ends_with("  1 sent (1 partial), 1 accepted")
}

expect closing(1) == "Failed: 1 live piece discarded."
expect closing(2) == "Failed: 2 live pieces discarded."
expect not_played(1) == "Not played: 1 event after the last round."
expect not_played(1000) == "Not played: 1,000 events after the last round."
