// Why the right verdict prints as the right answer.
part of batch

proof fn right_verdict_is_answer(verdict: Verdict, line: Line, choice: Choice) {
  require match line.reading() {
    some(reading) => is_right(verdict, reading, choice)
    none => verdict == if line == too_high { tones.out_of_range } else { tones.invalid }
  }

  claim is_answer(output.label_for(verdict), line, choice)

  if line.reading() is some(reading) { near_tones(tone_count, reading, choice) }
}

// What the number of tones within tolerance says about their positions in the list.
proof fn near_tones(count: Int, reading: Int, choice: Choice) {
  require count >= 0
  decreases count

  spec near = range_list(0, count).filter(tone => is_within(tone, reading, choice))
  claim (near.size == 0) == every tone in 0..count { not is_within(tone, reading, choice) }
  claim every tone in 0..count {
    if near.size == 1 and is_within(tone, reading, choice) { tone == near[0] }
  }

  claim (near.size >= 2) == any a in 0..count, b in a + 1..count {
    is_within(a, reading, choice) and is_within(b, reading, choice)
  }

  if count > 0 { near_tones(count - 1, reading, choice) }
}
