fn expect_agreement(tolerance: Tolerance) {
  lines = List.filled_by(line_value_count, line => Line(line))
  expect Table(tolerance).judge_all(lines) == search.judge_all(lines, tolerance)
}

test "the table agrees with the search on every reading" {
  expect_agreement(each(0, 6, 7, 10, 12, 38, 670, 3000, Int.max_value()))
}
