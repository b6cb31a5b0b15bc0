// Snaps readings by a binary search of the sorted tones.
must not panic

import ./scan { Line, too_high }
import ./tones {
  Reading, Tolerance, Verdict, ambiguous, invalid, is_near, is_right, max_reading, out_of_range,
  standard, tone_count, unmatched,
}

pub fn snap(reading: Reading, tolerance: Tolerance) -> Verdict {
  claim is_right(result, reading, tolerance)

  // Nobody is given a tone that's too far from what they measured, or a guess between two tones.
  claim if result < tone_count { (Int(standard[result]) - reading).abs() <= tolerance }
  claim every a in 0..tone_count, b in 0..tone_count {
    if a != b and is_near(a, reading, tolerance) and is_near(b, reading, tolerance) {
      result == ambiguous
    }
  }

  // The tones within tolerance are neighbors in the list, so the first two settle the verdict.
  first = standard.partition_point(tone => Int(tone) < Int(reading) - tolerance)
  if not is_reached(first, reading, tolerance) { return unmatched }
  if is_reached(first + 1, reading, tolerance) { return ambiguous }
  Verdict(first)
}

// Whether there's a tone at this position that isn't too far above the reading.
fn is_reached(position: Size, reading: Reading, tolerance: Tolerance) -> Bool {
  position < tone_count and Int(standard[position]) - reading <= tolerance
}

pub fn judge(line: Line, tolerance: Tolerance) -> Verdict {
  if line <= max_reading { return snap(Reading(line), tolerance) }
  if line == too_high { out_of_range } else { invalid }
}

pub fn judge_all(lines: [Line], tolerance: Tolerance) -> List<Verdict> {
  lines.map(line => judge(line, tolerance))
}
