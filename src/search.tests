import ./model

fn shown(reading: Reading, tolerance: Tolerance) -> Text {
  verdict = snap(reading, tolerance)
  if verdict == ambiguous { return "ambiguous" }
  if verdict == unmatched { "unmatched" } else { "{standard[Int(verdict)]}" }
}

test "the tolerance includes its edges" {
  expect shown(875, 10) == "885" and shown(895, 10) == "885"
  expect shown(874, 10) == "unmatched" and shown(896, 10) == "unmatched"
  expect shown(885, 0) == "885" and shown(886, 0) == "unmatched"
}

test "a reading near both close tones is rejected, even if one is nearer" {
  expect shown(1503, 10) == "1500" and shown(1511, 10) == "1514"
  expect shown(each(1504, 1507, 1510), 10) == "ambiguous"
  expect shown(1507, 7) == "ambiguous" and shown(1507, 6) == "unmatched"
  expect shown(1514, 14) == "ambiguous"
}

test "every reading gets the model's verdict" {
  tolerance = each(0, 6, 7, 10, 12, 38, 670, 3000, Int.max_value())
  for reading in 0..=3000 {
    expect shown(Reading(reading), tolerance) == model.verdict(reading, tolerance)
  }
}

test "searching in lanes gives every line the plain search's verdict" {
  // The extra lines keep the last real ones out of the plain loop at the end.
  lines = List.filled_by(scan.line_value_count + lane_count, n => Line(n % scan.line_value_count))
  tolerance = each(0, 1, 6, 7, 10, 12, 38, 43, 670, 2330, 2999, 3000, 65_536, Int.max_value())
  expect judge_all(lines, tolerance) == lines.map(line => judge(line, tolerance))
}
