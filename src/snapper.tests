import ./output

test "every line gets a verdict, in order" {
  snapper = Snapper(each(Method.all), 10)
  verdicts = snapper.snap_all(scan.parse("2540\n1507\nsmudge\n884\n3001\n500\n884\n"))
  expect output.render(verdicts)
    == "2541\nambiguous\ninvalid\n885\nout-of-range\nunmatched\n885\n".bytes
}

test "the two methods agree on any lines" (lines: List<Line>, tolerance: Tolerance) {
  expect Snapper(:table, tolerance).snap_all(lines) == Snapper(:search, tolerance).snap_all(lines)
}
