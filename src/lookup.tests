fn expect_agreement(tolerance: Tolerance) {
  lookup = Table(tolerance)
  for reading in 0..=3000 {
    expect lookup.snap(Reading(reading)) == search.snap(Reading(reading), tolerance)
  }
}

test "the table agrees with the search on every reading" {
  expect_agreement(each(0, 6, 7, 10, 12, 38, 670, 3000, Int.max_value()))
}
