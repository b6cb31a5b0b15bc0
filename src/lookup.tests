import ./tones { Tolerance, tone_count }

fn expect_agreement(tolerance: Tolerance) {
  choice: Choice = [tolerance; tone_count]
  lines = List.filled_by(line_value_count, line => Line(line))
  expect Table(choice).judge_all(lines) == Search(choice).judge_all(lines)
}

test "the table agrees with the search on every reading" {
  expect_agreement(each(0, 6, 7, 10, 12, 38, 670, 3000, Int.max_value()))
}
