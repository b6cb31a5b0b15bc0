test "any verdict can follow any other" {
  verdicts = List.filled_by(invalid + 1, verdict => Verdict(verdict))
  for first in verdicts {
    for second in verdicts {
      expect render([first, second]) == plain_render([first, second])
    }
  }
}

test "the first and last tones, and no verdicts at all" {
  expect render([0, 50]) == "670\n2541\n".bytes
  expect render([]).is_empty()
}
