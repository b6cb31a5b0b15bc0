// Counts a scan's lines, a batch at a time.
import ./scan { Line, not_a_number, too_high }

// `first_invalid` is a line's number, counting from 1.
pub data Tally { lines: Int = 0, readings: Int = 0, invalid: Int = 0, first_invalid: Int? = none }

// Whether these are the counts for those lines.
pub spec fn Tally.describes(self, lines: [Line]) -> Bool {
  @lines == lines.size
    and @readings == lines.count(line => line != too_high and line != not_a_number)
    and @invalid == lines.count(line => line == not_a_number)
    and match @first_invalid {
      some(number) => lines.find(not_a_number) is some(index) and number == index + 1
      none => not lines.has(not_a_number)
    }
}

pub simd fn Tally.new(lines: [Line]) -> Tally {
  claim result.describes(lines)

  Tally {
    lines: lines.size,
    readings: lines.count(line => line.reading() is not none),
    invalid: lines.count(line => line == not_a_number),
    first_invalid: lines.find(not_a_number).map(index => index + 1),
  }
}

// Adds the lines that come next.
pub fn Tally.add(edit self, later: Tally) {
  // It doesn't matter where a scan is cut into batches.
  claim every first: List<Line>, second: List<Line> {
    if (old self).describes(first) and later.describes(second) { @describes(first + second) }
  }

  // An invalid line is never forgotten, however many good ones come before or after it.
  claim (@first_invalid is none) == (old @first_invalid is none and later.first_invalid is none)

  if @first_invalid is none {
    @first_invalid = later.first_invalid.map(number => @lines + number)
  }

  @lines += later.lines
  @readings += later.readings
  @invalid += later.invalid
}
