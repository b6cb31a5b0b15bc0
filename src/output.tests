test "any verdict can follow any other" {
  verdicts = List.filled_by(verdict_count, verdict => Verdict(verdict))
  for first in verdicts {
    for second in verdicts {
      expect render([first, second]) == plain_render([first, second])
    }
  }
}

test "the first and last tones, and no verdicts at all" {
  expect render([0, 50]) == "670\n2541\n".bytes
  expect render([]).is_empty()
}

test "a batch of several groups, even if every line is the longest" {
  count = each(group_size - 1, group_size, 3 * group_size + 1)
  mixed = List.filled_by(count, n => Verdict(n * 7 % verdict_count))
  expect render(mixed) == plain_render(mixed)
  expect render(List.filled(count, tones.out_of_range)) == "out-of-range\n".repeat(count).bytes
}
