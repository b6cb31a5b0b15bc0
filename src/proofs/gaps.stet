// Why the leaders on each side of a gap settle the verdict.
part of search

type Direction = up | down

spec fn Split.value(self) -> Int { 16 * Int(@coarse) + @fine }

spec fn reach_toward(direction: Direction, tone: Int, choice: Choice) -> Int {
  some(some(tolerance)) = choice.get(tone) else return 0
  frequency = Int(standard[tone])
  start = if direction is :up { frequency } else { max_reading - frequency }
  min(start + tolerance, max_reading) + 1
}

// Whether these are the leaders among the tones in `from..to`.
spec fn Leaders.lead(self, direction: Direction, from: Int, to: Int, choice: Choice) -> Bool {
  opaque

  (furthest, second) = (@furthest.value(), @second.value())
  @furthest.fine < 16
    and @second.fine < 16
    and second <= furthest
    and (furthest == 0
      or (from <= @tone < to and reach_toward(direction, @tone, choice) == furthest))
    and (second == 0 or any other in from..to {
      other != @tone and reach_toward(direction, other, choice) == second
    })
    and every other in from..to {
      reach_toward(direction, other, choice) <= if other == @tone { furthest } else { second }
    }
}

spec fn Gaps.describe(self, choice: Choice) -> Bool {
  every gap in 0..=tone_count {
    @below.at(Gap(gap)).lead(:up, 0, gap, choice)
      and @above.at(Gap(gap)).lead(:down, gap, tone_count, choice)
  }
}

spec fn is_in_gap(reading: Int, gap: Int) -> Bool {
  every tone in 0..tone_count { (standard[tone] < reading) == (tone < gap) }
}

// A tone is within tolerance of a reading just when it reaches past it.
proof fn near_is_reached(gap: Int, reading: Reading, choice: Choice) {
  require is_in_gap(reading, gap)
  claim every tone in 0..tone_count {
    is_near(tone, reading, choice)
      == if tone < gap {
        reading < reach_toward(:up, tone, choice)
      } else {
        max_reading - reading < reach_toward(:down, tone, choice)
      }
  }
}
