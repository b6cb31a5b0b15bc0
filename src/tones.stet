// The standard tones, and what it means to snap a reading to one.
// Every frequency is a whole number of tenths of a hertz, so 885 is 88.5 Hz.

pub const max_reading = 3000  // The sub-audible band ends at 300 Hz.
pub const tone_count = 51

pub type Reading = u16 where it <= max_reading

// How far a reading may be from its tone. A reading at exactly this distance is within tolerance.
pub type Tolerance = Int where it >= 0

// The 50 CTCSS tones and the military 150.0 Hz. The search needs them in rising order.
pub const standard: [u16; tone_count] = [
  670, 693, 719, 744, 770, 797, 825, 854, 885, 915,
  948, 974, 1000, 1035, 1072, 1109, 1148, 1188, 1230, 1273,
  1318, 1365, 1413, 1462, 1500, 1514, 1567, 1598, 1622, 1655,
  1679, 1713, 1738, 1773, 1799, 1835, 1862, 1899, 1928, 1966,
  1995, 2035, 2065, 2107, 2181, 2257, 2291, 2336, 2418, 2503,
  2541,
]

// For each tone in `standard`, its tolerance, or none if it isn't in use.
pub type Choice = [Tolerance?; tone_count]

// The position in `standard` of the tone that a line is snapped to, or one of the four codes below.
// It's a number and not a variant, so that it can index a table and fill a vector's lane. It's
// distinct so that it can't be taken for a position or a frequency by mistake.
pub type Verdict = distinct u8 where it < verdict_count

pub const verdict_count = tone_count + 4

pub const ambiguous = Verdict(tone_count)         // Two or more tones in use are within tolerance.
pub const unmatched = Verdict(tone_count + 1)     // None is.
pub const out_of_range = Verdict(tone_count + 2)  // The line is a number above max_reading.
pub const invalid = Verdict(tone_count + 3)       // The line isn't a number.

// Returns the frequency that the line is snapped to, or none for a code.
pub fn Verdict.tone(self) -> u16? {
  if Int(self) < tone_count { standard[Int(self)] } else { none }
}

pub spec fn is_near(tone: Int, reading: Int, choice: Choice) -> Bool {
  0 <= tone < tone_count
    and choice[tone] is some(tolerance)
    and reading - tolerance <= standard[tone] <= reading + tolerance
}

// Whether this is the verdict that a reading should get. Both methods are proved against this.
pub spec fn is_right(verdict: Verdict, reading: Int, choice: Choice) -> Bool {
  if Int(verdict) < tone_count {
    every tone in 0..tone_count { is_near(tone, reading, choice) == (tone == Int(verdict)) }
  } else if verdict == ambiguous {
    any low in 0..tone_count {
      any high in low + 1..tone_count {
        is_near(low, reading, choice) and is_near(high, reading, choice)
      }
    }
  } else {
    verdict == unmatched and every tone in 0..tone_count { not is_near(tone, reading, choice) }
  }
}

// No reading has two right verdicts, so any two ways of finding one agree.
pub proof fn one_verdict_is_right(a: Verdict, b: Verdict, reading: Int, choice: Choice) {
  claim if is_right(a, reading, choice) and is_right(b, reading, choice) { a == b }
}
