// Snaps readings by a binary search of the sorted tones.
must not panic

import ./scan { Line, too_high }
import ./tones {
  Reading, Tolerance, Verdict, ambiguous, invalid, is_near, is_right, max_reading, out_of_range,
  standard, tone_count, unmatched,
}

pub fn snap(reading: Reading, tolerance: Tolerance) -> Verdict {
  claim is_right(result, reading, tolerance)

  // Nobody is given a tone that's too far from what they measured, or a guess between two tones.
  claim if result.tone() is some(tone) { (Int(tone) - reading).abs() <= tolerance }
  claim every a in 0..tone_count, b in 0..tone_count {
    if a != b and is_near(a, reading, tolerance) and is_near(b, reading, tolerance) {
      result == ambiguous
    }
  }

  // The tones within tolerance are neighbors in the list, so the first two settle the verdict.
  first = standard.partition_point(tone => Int(tone) < Int(reading) - tolerance)
  if not is_reached(first, reading, tolerance) { return unmatched }
  if is_reached(first + 1, reading, tolerance) { return ambiguous }
  Verdict(first)
}

// Whether there's a tone at this position that isn't too far above the reading.
fn is_reached(position: Size, reading: Reading, tolerance: Tolerance) -> Bool {
  position < tone_count and Int(standard[position]) - reading <= tolerance
}

pub fn judge(line: Line, tolerance: Tolerance) -> Verdict {
  if line.reading() is some(reading) { return snap(reading, tolerance) }
  if line == too_high { out_of_range } else { invalid }
}

const lane_count = 64

// Gives the same verdicts as `judge`, but searches for many lines at once, one in each lane.
pub simd fn judge_all(lines: [Line], tolerance: Tolerance) -> List<Verdict> {
  claim result.size == lines.size
  claim every i, line in lines { result[i] == judge(line, tolerance) }

  var verdicts = List.filled(lines.size, Verdict(0)), at: Size = 0
  while at + lane_count <= lines.size {
    var row = [Line(0); lane_count]
    for k in 0..lane_count { row[k] = lines[at + k] }
    for k in 0..lane_count { verdicts[at + k] = judge_in_lane(row[k], tolerance) }

    at += lane_count
  }

  for i in at..lines.size { verdicts[i] = judge(lines[i], tolerance) }
  verdicts
}

// The same binary search as `snap`, with no branches.
inline fn judge_in_lane(line: Line, tolerance: Tolerance) -> Verdict {
  claim result == judge(line, tolerance)

  // This fits a lane, and is already enough to reach every tone from any reading.
  reach = Reading(min(tolerance, max_reading))
  first = count_below(max(u16(line), reach) - reach)
  high = Reading(min(u16(line) + reach, max_reading))

  var verdict = first
  if is_above(first, high) { verdict = u8(unmatched) }
  if not is_above(first + 1, high) { verdict = u8(ambiguous) }
  if line == too_high { verdict = u8(out_of_range) }
  if line > too_high { verdict = u8(invalid) }
  Verdict(verdict)
}

// Returns how many tones are below this frequency.
inline fn count_below(frequency: u16) -> u8 {
  require frequency < 4095
  claim result <= tone_count
  claim every tone in 0..tone_count { (standard[tone] < frequency) == (tone < result) }

  low = Split(frequency)
  var count: u8 = 0
  if coarse_tones[31] < low.coarse { count = 32 }
  if coarse_tones[count + 15] < low.coarse { count += 16 }
  if coarse_tones[count + 7] < low.coarse { count += 8 }
  if coarse_tones[count + 3] < low.coarse { count += 4 }
  if coarse_tones[count + 1] < low.coarse { count += 2 }
  if coarse_tones[count] < low.coarse { count += 1 }

  // No two tones have the same coarse part, so the search stopped at most one place short.
  if tone_at(count).is_below(low) { count += 1 }
  count
}

inline fn is_above(position: u8, frequency: Reading) -> Bool {
  require position < 64
  claim result == (position >= tone_count or standard[position] > frequency)

  Split(frequency).is_below(tone_at(position))
}

// A frequency as two bytes, since one shuffle can read a table of 64 bytes for every lane.
type Split { coarse: u8, fine: u8 }

inline fn Split.new(frequency: u16) -> Split {
  require frequency < 4096

  Split { coarse: u8(frequency >> 4), fine: u8(frequency & 15) }
}

inline fn Split.is_below(self, other: Split) -> Bool {
  (@coarse < other.coarse) | ((@coarse == other.coarse) & (@fine < other.fine))
}

const coarse_tones: [u8; 64] = tone_column(tone => tone.coarse)
const fine_tones: [u8; 64] = tone_column(tone => tone.fine)

// After the real tones come some that no reading can reach.
fn tone_column(part: fn(Split) -> u8) -> [u8; 64] {
  var column = [part(Split(4095)); 64]
  for position, tone in standard { column[position] = part(Split(tone)) }
  column
}

inline fn tone_at(position: u8) -> Split {
  require position < 64

  Split { coarse: coarse_tones[position], fine: fine_tones[position] }
}
