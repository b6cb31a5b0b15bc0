import ./model

fn all_at(tolerance: Tolerance) -> Search { Search([tolerance; tone_count]) }

fn shown(reading: Reading, tolerance: Tolerance) -> Text { label(all_at(tolerance).snap(reading)) }

fn label(verdict: Verdict) -> Text {
  if verdict == ambiguous { return "ambiguous" }
  if verdict == unmatched { "unmatched" } else { "{standard[Int(verdict)]}" }
}

test "the tolerance includes its edges" {
  expect shown(875, 10) == "885" and shown(895, 10) == "885"
  expect shown(874, 10) == "unmatched" and shown(896, 10) == "unmatched"
  expect shown(885, 0) == "885" and shown(886, 0) == "unmatched"
}

test "a reading near both close tones is rejected, even if one is nearer" {
  expect shown(1503, 10) == "1500" and shown(1511, 10) == "1514"
  expect shown(each(1504, 1507, 1510), 10) == "ambiguous"
  expect shown(1507, 7) == "ambiguous" and shown(1507, 6) == "unmatched"
  expect shown(1514, 14) == "ambiguous"
}

test "every reading gets the model's verdict" {
  tolerance = each(0, 6, 7, 10, 12, 38, 670, 3000, Int.max_value())
  expect_model(all_at(tolerance), model.all_at(tolerance))
}

fn expect_model(finder: Search, in_use: [model.Used]) {
  for reading in 0..=3000 {
    expect label(finder.snap(Reading(reading))) == model.verdict(reading, in_use)
  }
}

test "searching in lanes gives every line the plain search's verdict" {
  tolerance = each(0, 1, 6, 7, 10, 12, 38, 43, 670, 2330, 2999, 3000, 65_536, Int.max_value())
  expect_same_in_lanes(all_at(tolerance))
}

fn expect_same_in_lanes(finder: Search) {
  // The extra lines keep the last real ones out of the plain loop at the end.
  lines = List.filled_by(scan.line_value_count + lane_count, n => Line(n % scan.line_value_count))
  expect finder.judge_all(lines) == lines.map(line => finder.judge(line))
}

fn expect_right(choice: Choice) {
  var in_use = List<model.Used>()
  for position, tone in model.tones {
    if choice[position] is some(tolerance) { in_use.push(model.Used { tone, tolerance }) }
  }

  expect_model(Search(choice), in_use)
  expect_same_in_lanes(Search(choice))
}

test "the first and last tones can reach past all the others, or to the ends of the range" {
  var choice: Choice = [each(none, some(3)); tone_count]
  choice[0] = each(none, some(669), some(2329), some(Int.max_value()))
  choice[tone_count - 1] = each(none, some(459), some(2540), some(Int.max_value()))
  expect_right(choice)
}

type Moderate = Int where 0 <= it <= 700

test "any tones and tolerances get the model's verdicts" (picks: List<(Position, Moderate)>) {
  var choice: Choice = [none; tone_count]
  for (position, tolerance) in picks { choice[position] = tolerance }
  expect_right(choice)
}
