// Snaps a reading by a binary search of the sorted tones.
must not panic

import ./tones { Reading, Tolerance, Tone, Verdict, is_near, is_right, standard, tone_count }

pub fn snap(reading: Reading, tolerance: Tolerance) -> Verdict {
  claim is_right(result, reading, tolerance)

  // Nobody is given a tone that's too far from what they measured, or a guess between two tones.
  claim if result is :snapped(tone) { (Int(standard[tone]) - reading).abs() <= tolerance }
  claim every a in 0..tone_count, b in 0..tone_count {
    if a != b and is_near(a, reading, tolerance) and is_near(b, reading, tolerance) {
      result is not :snapped(_)
    }
  }

  // The tones within tolerance are neighbors in the list, so the first two settle the verdict.
  first = standard.partition_point(tone => Int(tone) < Int(reading) - tolerance)
  if not is_reached(first, reading, tolerance) { return :unmatched }
  if is_reached(first + 1, reading, tolerance) { return :ambiguous }
  :snapped(Tone(first))
}

// Whether there's a tone at this position that isn't too far above the reading.
fn is_reached(position: Size, reading: Reading, tolerance: Tolerance) -> Bool {
  position < tone_count and Int(standard[position]) - reading <= tolerance
}
