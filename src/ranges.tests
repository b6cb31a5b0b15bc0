test "a run stops at the ends of the range, and may be a single reading" {
  var choice: Choice = [none; tone_count]
  choice[0] = Int.max_value()
  expect report(choice) == "670: 0-3000\n"

  choice[tone_count - 1] = 458
  expect report(choice) == "670: 0-2082 3000-3000\n2541: none\n"
}
