test "the counts are the same however the lines are cut into batches" (lines: List<Line>) {
  damaged = lines + [not_a_number, scan.too_high, 3000, not_a_number]
  for cut in 0..=damaged.size {
    var total = Tally(damaged[..cut])
    total.add(Tally(damaged[cut..]))
    expect total == Tally(damaged)
  }
}

test "each kind of line is counted" {
  expect Tally([0, scan.too_high, not_a_number, 3000, not_a_number])
    == Tally { lines: 5, readings: 2, invalid: 2, first_invalid: 3 }
}
