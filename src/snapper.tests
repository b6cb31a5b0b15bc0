import ./output
import ./tones { Tolerance, tone_count }

test "every line gets a verdict, in order" {
  snapper = Snapper(each(Method.all), [10; tone_count])
  verdicts = snapper.snap_all(scan.parse("2540\n1507\nsmudge\n884\n3001\n500\n884\n"))
  expect output.render(verdicts)
    == "2541\nambiguous\ninvalid\n885\nout-of-range\nunmatched\n885\n".bytes
}

test "the two methods agree on any lines" (lines: List<Line>, tolerance: Tolerance) {
  expect_agreement(lines, [tolerance; tone_count])
}

test "they also agree with any tones and tolerances" (lines: List<Line>, choice: Choice) {
  expect_agreement(lines, choice)
}

fn expect_agreement(lines: [Line], choice: Choice) {
  expect Snapper(:table, choice).snap_all(lines) == Snapper(:search, choice).snap_all(lines)
}
