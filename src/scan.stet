// The format of a scan file: one reading on each line, in decimal digits.
must not panic

import ./blocks
import ./tones { Reading, max_reading }

// What a line holds: a Reading, or one of the two codes below. Like a Verdict, it's a number so
// that it can index a table and fill a vector's lane, and distinct so that a code can't be taken
// for a reading by mistake.
pub type Line = distinct u16 where it < line_value_count

pub const line_value_count = max_reading + 3

pub const too_high = Line(max_reading + 1)
pub const not_a_number = Line(max_reading + 2)

// Returns none for a code.
pub inline fn Line.reading(self) -> Reading? { Reading.of(u16(self)) }

// Returns what each line of the text holds. The last line doesn't need a line feed.
pub simd fn parse(text: [u8]) -> List<Line> {
  tested claim same as plain_parse

  var lines = List<Line>(), count: Size = 0, at: Size = 0
  while at < text.size {
    lines.grow_to(count + min((text.size - at) / 4, most_at_once) + blocks.lane_count, 0)
    run_start = at
    at = blocks.parse_usual_lines(text, at, edit lines, edit count)

    // An unusual line is most often alone. If not, it's a waste to try a block after each one.
    is_among_unusual = at == run_start and at > 0
    plain_end = min(at + if is_among_unusual { plain_stretch } else { 1 }, text.size)
    lines.grow_to(count + plain_end - at, 0)
    while at < plain_end {
      lines[count] = parse_next(text, edit at)
      count += 1
    }
  }

  lines.truncate(count)
  lines
}

const most_at_once = 1 << 16  // Without this, one huge line would get room for millions.
const plain_stretch = 256

inline fn is_padding(byte: u8) -> Bool { byte is ' ' | '\t' | '\r' | 0x0c }

// Parses the line that starts at `at`, whatever it holds, and moves `at` to the next.
inline fn parse_next(text: [u8], edit at: Size) -> Line {
  require at < text.size

  while at < text.size and is_padding(text[at]) { at += 1 }

  digits_start = at
  var number: Line = 0
  while at < text.size and text[at].is_digit() {
    number = Line(min(10 * u16(number) + (text[at] - '0'), u16(too_high)))
    at += 1
  }

  if at == digits_start { number = not_a_number }
  while at < text.size and is_padding(text[at]) { at += 1 }
  if at < text.size and text[at] != '\n' {
    number = not_a_number
    at += text[at..].find_or_end('\n')
  }

  at = min(at + 1, text.size)
  number
}

fn plain_parse(text: [u8]) -> List<Line> {
  var lines = List<Line>(), at: Size = 0
  while at < text.size {
    end = at + text[at..].find_or_end('\n')
    lines.push(parse_line(text[at..end]))
    at = min(end + 1, text.size)
  }

  lines
}

fn parse_line(line: [u8]) -> Line {
  number = line.trim().parse_size_clamped() else return not_a_number
  Line(min(number, Int(too_high)))
}
