// Gives a reading its verdict, once a search has found which two standard tones it lies between.
//
// A wide tolerance can reach past its neighbors, so the nearest tones don't settle the verdict. The
// two on each side that reach furthest do, and those are found beforehand for every gap.
part of search

// Gap N has the readings with N standard tones below them.
type Gap = u8 where it <= tone_count
type Position = u8 where it < tone_count

type Gaps { below: Side, above: Side }

fn Gaps.new(choice: Choice) -> Gaps {
  claim result.describe(choice)

  var below = Side {}, above = Side {}
  for tone in 0..tone_count {
    invariant every gap in 0..=tone { below.at(Gap(gap)).lead(:up, 0, gap, choice) }

    reach = reach_of(standard[tone], choice[tone])
    below.set(Gap(tone + 1), below.at(Gap(tone)).with_tone(Position(tone), reach))
  }

  for tone in reverse 0..tone_count {
    invariant every gap in tone..=tone_count {
      above.at(Gap(gap)).lead(:down, gap, tone_count, choice)
    }

    reach = reach_of(max_reading - standard[tone], choice[tone])
    above.set(Gap(tone), above.at(Gap(tone + 1)).with_tone(Position(tone), reach))
  }

  Gaps { below, above }
}

// This has no branches, so that it can run in a lane.
inline fn Gaps.verdict(self, gap: Gap, reading: Reading) -> Verdict {
  claim every choice: Choice {
    if @describe(choice) and is_in_gap(reading, gap) { is_right(result, reading, choice) }
  } by {
    near_is_reached(gap, reading, choice)
    unfold @below.at(gap).lead(:up, 0, gap, choice)
    unfold @above.at(gap).lead(:down, gap, tone_count, choice)
  }

  (below, from_bottom) = (@below.at(gap), Split(reading))
  (above, from_top) = (@above.at(gap), Split(max_reading - reading))
  is_near_below = from_bottom.is_below(below.furthest)
  is_near_above = from_top.is_below(above.furthest)

  var verdict = unmatched
  if is_near_below { verdict = Verdict(below.tone) }
  if is_near_above { verdict = Verdict(above.tone) }
  if is_near_below & is_near_above { verdict = ambiguous }
  if from_bottom.is_below(below.second) | from_top.is_below(above.second) { verdict = ambiguous }
  verdict
}

// A tone's reach is the first frequency that's too far beyond it, or 0 if it isn't in use. Above a
// gap, frequencies are counted down from `max_reading`, so that both sides work alike.
fn reach_of(frequency: Reading, tolerance: Tolerance?) -> Split {
  distance = tolerance else return Split(0)
  Split(u16(frequency + min(distance, max_reading - frequency) + 1))
}

// The two greatest reaches among some tones, and the tone that has the greater.
type Leaders { tone: Position, furthest: Split, second: Split }

fn Leaders.with_tone(self, tone: Position, reach: Split) -> Leaders {
  // Tones are added from the bottom of the list to go up, and from its top to go down.
  claim every direction: Direction, choice: Choice {
    if reach.fine < 16 and reach.value() == reach_toward(direction, tone, choice) {
      if direction is :up {
        if @lead(:up, 0, tone, choice) { result.lead(:up, 0, tone + 1, choice) }
      } else if @lead(:down, tone + 1, tone_count, choice) {
        result.lead(:down, tone, tone_count, choice)
      }
    }
  }

  if @furthest.is_below(reach) { return Leaders { tone, furthest: reach, second: @furthest } }
  if @second.is_below(reach) { Leaders { ..self, second: reach } } else { self }
}

// The leaders on one side of every gap, in columns that a shuffle can read.
type Side {
  tones: [Position; 64] = [0; 64],
  furthest_coarse: [u8; 64] = [0; 64],
  furthest_fine: [u8; 64] = [0; 64],
  second_coarse: [u8; 64] = [0; 64],
  second_fine: [u8; 64] = [0; 64],
}

inline fn Side.at(self, gap: Gap) -> Leaders {
  Leaders {
    tone: @tones[gap],
    furthest: Split { coarse: @furthest_coarse[gap], fine: @furthest_fine[gap] },
    second: Split { coarse: @second_coarse[gap], fine: @second_fine[gap] },
  }
}

fn Side.set(edit self, gap: Gap, leaders: Leaders) {
  claim every other: Gap {
    @at(other) == if other == gap { leaders } else { (old self).at(other) }
  }

  @tones[gap] = leaders.tone
  @furthest_coarse[gap] = leaders.furthest.coarse
  @furthest_fine[gap] = leaders.furthest.fine
  @second_coarse[gap] = leaders.second.coarse
  @second_fine[gap] = leaders.second.fine
}
