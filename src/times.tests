test "a time is written as for --interval" {
  (word, time) = each(("0", 0s), ("1.5h", 90m), ("1000ns", 1us), ("P1D", 24h), ("1y", 8760h))
  expect parse(word) == time
  for wrong in ["-1s", "1500ns", "1m1h", "1H", "40000y", "--help"] { expect parse(wrong) is none }
}

test "a time's parts may be too large together, and its fractions are left as they are" {
  for huge in ["36558y52w", "36558.95y", "99999999w1.0010ms", "99999999w1.5us500ns"] {
    expect is_too_large(huge)
  }

  for other in ["36558.9y", "", "1000", "-40000y", "40000y0.0001ms", "4é0000y"] {
    expect not is_too_large(other)
  }
}
