// Why the right verdict prints as the right answer.
part of batch

proof fn right_verdict_is_answer(verdict: Verdict, line: Line, choice: Choice) {
  require match line.reading() {
    some(reading) => is_right(verdict, reading, choice)
    none => verdict == if line == too_high { tones.out_of_range } else { tones.invalid }
  }

  claim is_answer(output.label_for(verdict), line, choice)

  if line.reading() is some(reading) { near_tones(range_list(0, tone_count), reading, choice) }
}

// What the number of tones within tolerance says about their positions in the list.
proof fn near_tones(listed: [Int], reading: Int, choice: Choice) {
  decreases listed.size

  spec near = listed.filter(tone => is_within(tone, reading, choice))
  claim (near.size == 0) == every tone in listed { not is_within(tone, reading, choice) }
  claim every tone in listed {
    if near.size == 1 and is_within(tone, reading, choice) { tone == near[0] }
  }

  claim (near.size >= 2) == any a in 0..listed.size, b in a + 1..listed.size {
    is_within(listed[a], reading, choice) and is_within(listed[b], reading, choice)
  }

  if listed.size > 0 { near_tones(listed[..listed.size - 1], reading, choice) }
}
