test "any verdict can follow any other" {
  snapped = List.filled_by(tone_count, tone => Verdict.snapped(Tone(tone)))
  verdicts = snapped + [:ambiguous, :unmatched, :out_of_range, :invalid]
  for first in verdicts {
    for second in verdicts {
      expect render([first, second]) == plain_render([first, second])
    }
  }
}

test "the first and last tones, and no verdicts at all" {
  expect render([:snapped(0), :snapped(50)]) == "670\n2541\n".bytes
  expect render([]).is_empty()
}
