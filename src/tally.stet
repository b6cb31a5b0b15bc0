// Counts a scan's lines, a batch at a time.
import ./scan { Line, not_a_number }

// `first_invalid` is a line's number, counting from 1.
pub data Tally { lines: Int = 0, readings: Int = 0, invalid: Int = 0, first_invalid: Int? = none }

pub simd fn Tally.new(lines: [Line]) -> Tally {
  Tally {
    lines: lines.size,
    readings: lines.count(line => line.reading() is not none),
    invalid: lines.count(line => line == not_a_number),
    first_invalid: lines.find(not_a_number).map(index => index + 1),
  }
}

// Adds the lines that come next.
pub fn Tally.add(edit self, later: Tally) {
  if @first_invalid is none {
    @first_invalid = later.first_invalid.map(number => @lines + number)
  }

  @lines += later.lines
  @readings += later.readings
  @invalid += later.invalid
}
