// Snaps readings by a binary search of the sorted tones.
must not panic

part gaps, proofs/gaps

import ./scan { Line, too_high }
import ./tones {
  Choice, Reading, Tolerance, Verdict, ambiguous, invalid, is_near, is_right, max_reading,
  out_of_range, standard, tone_count, unmatched,
}

// `shared_tolerance` is set if every standard tone is in use, with that same tolerance.
pub type Search { pub readonly choice: Choice, gaps: Gaps, shared_tolerance: Tolerance? }
  claim @gaps.describe(@choice)
  claim if @shared_tolerance is not none {
    every tolerance in @choice { tolerance == @shared_tolerance }
  }

pub fn Search.new(choice: Choice) -> Search {
  claim result.choice == choice

  is_shared = choice.all(tolerance => tolerance == choice[0])
  Search { choice, gaps: Gaps(choice), shared_tolerance: if is_shared { choice[0] } else { none } }
}

pub fn Search.snap(self, reading: Reading) -> Verdict {
  claim is_right(result, reading, @choice)

  // Nobody is given a tone that they don't use or that's too far from what they measured, or a
  // guess between two tones.
  claim if result.tone() is some(tone) {
    @choice[Int(result)] is some(tolerance) and (Int(tone) - reading).abs() <= tolerance
  }

  claim every a in 0..tone_count, b in 0..tone_count {
    if a != b and is_near(a, reading, @choice) and is_near(b, reading, @choice) {
      result == ambiguous
    }
  }

  gap = Gap(standard.partition_point(tone => tone < reading))
  prove is_in_gap(reading, gap)
  @gaps.verdict(gap, reading)
}

pub fn Search.judge(self, line: Line) -> Verdict {
  if line.reading() is some(reading) { return @snap(reading) }
  if line == too_high { out_of_range } else { invalid }
}

const lane_count = 64

// Gives the same verdicts as `judge`, but searches for many lines at once, one in each lane.
pub simd fn Search.judge_all(self, lines: [Line]) -> List<Verdict> {
  claim result.size == lines.size
  claim every i, line in lines { result[i] == @judge(line) }

  var verdicts = List.filled(lines.size, Verdict(0)), at: Size = 0
  while at + lane_count <= lines.size {
    var row = [Line(0); lane_count]
    for k in 0..lane_count { row[k] = lines[at + k] }
    if @shared_tolerance is some(tolerance) {
      for k in 0..lane_count { verdicts[at + k] = @judge_by_neighbors(row[k], tolerance) }
    } else {
      for k in 0..lane_count { verdicts[at + k] = @judge_in_lane(row[k]) }
    }

    at += lane_count
  }

  for i in at..lines.size { verdicts[i] = @judge(lines[i]) }
  verdicts
}

// The same binary search as `snap`, with no branches.
inline fn Search.judge_in_lane(self, line: Line) -> Verdict {
  claim result == @judge(line)

  reading = Reading(min(u16(line), max_reading))
  var verdict = @gaps.verdict(Gap(count_below(reading)), reading)
  if line == too_high { verdict = out_of_range }
  if line > too_high { verdict = invalid }
  verdict
}

// With a shared tolerance, the tones within it are neighbors in the list, so the first two settle
// the verdict. That takes about a fifth less time than `judge_in_lane`.
inline fn Search.judge_by_neighbors(self, line: Line, tolerance: Tolerance) -> Verdict {
  proved require @shared_tolerance == tolerance
  claim result == @judge(line)

  // This fits a lane, and is already enough to reach every tone from any reading.
  reach = Reading(min(tolerance, max_reading))
  first = count_below(max(u16(line), reach) - reach)
  high = Reading(min(u16(line) + reach, max_reading))

  var verdict = first
  if is_above(first, high) { verdict = u8(unmatched) }
  if not is_above(first + 1, high) { verdict = u8(ambiguous) }
  if line == too_high { verdict = u8(out_of_range) }
  if line > too_high { verdict = u8(invalid) }
  prove if line.reading() is some(reading) { is_right(Verdict(verdict), reading, @choice) } by {
    prove every tone in 0..tone_count {
      is_near(tone, Int(line), @choice) == (tone >= first and standard[tone] <= high)
    }
  }

  Verdict(verdict)
}

// Returns how many tones are below this frequency.
inline fn count_below(frequency: u16) -> u8 {
  require frequency < 4095
  claim result <= tone_count
  claim every tone in 0..tone_count { (standard[tone] < frequency) == (tone < result) }

  low = Split(frequency)
  var count: u8 = 0
  if coarse_tones[31] < low.coarse { count = 32 }
  if coarse_tones[count + 15] < low.coarse { count += 16 }
  if coarse_tones[count + 7] < low.coarse { count += 8 }
  if coarse_tones[count + 3] < low.coarse { count += 4 }
  if coarse_tones[count + 1] < low.coarse { count += 2 }
  if coarse_tones[count] < low.coarse { count += 1 }

  // No two tones have the same coarse part, so the search stopped at most one place short.
  if tone_at(count).is_below(low) { count += 1 }
  count
}

inline fn is_above(position: u8, frequency: Reading) -> Bool {
  require position < 64
  claim result == (position >= tone_count or standard[position] > frequency)

  Split(frequency).is_below(tone_at(position))
}

// A frequency as two bytes, since one shuffle can read a table of 64 bytes for every lane.
type Split { coarse: u8, fine: u8 }

inline fn Split.new(frequency: u16) -> Split {
  require frequency < 4096

  Split { coarse: u8(frequency >> 4), fine: u8(frequency & 15) }
}

inline fn Split.is_below(self, other: Split) -> Bool {
  (@coarse < other.coarse) | ((@coarse == other.coarse) & (@fine < other.fine))
}

const coarse_tones: [u8; 64] = tone_column(tone => tone.coarse)
const fine_tones: [u8; 64] = tone_column(tone => tone.fine)

// After the real tones come some that no reading can reach.
fn tone_column(part: fn(Split) -> u8) -> [u8; 64] {
  var column = [part(Split(4095)); 64]
  for position, tone in standard { column[position] = part(Split(tone)) }
  column
}

inline fn tone_at(position: u8) -> Split {
  require position < 64

  Split { coarse: coarse_tones[position], fine: fine_tones[position] }
}
