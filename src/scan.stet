// The format of a scan file: one reading on each line, in decimal digits.
must not panic

import masks
import ./tones { Reading, max_reading }

const block_size = 64
const word_size = 4

// What a line holds: a Reading, or one of the two codes below. Like a Verdict, it's a number so
// that it can index a table and fill a vector's lane.
pub type Line = u16 where it <= not_a_number

pub const too_high = max_reading + 1
pub const not_a_number = max_reading + 2

// Returns what each line of the text holds. The last line doesn't need a line feed.
pub simd fn parse(text: [u8]) -> List<Line> {
  tested claim same as plain_parse

  // Finding a block's line feeds all at once lets the processor work on several lines together.
  var lines = List<Line>(), start: Size = 0, block: Size = 0
  while block + block_size + word_size <= text.size {
    var feeds = masks.bitmask_x64(k => text[block + k] == '\n')
    while feeds != 0 {
      end = block + masks.first_set_bit(feeds)
      feeds = masks.clear_first_set_bit(feeds)
      if parse_short_line(text, start, end) is some(reading) {
        lines.push(reading)
      } else {
        lines.push(parse_line(text[start..end]))
      }

      start = end + 1
    }

    block += block_size
  }

  lines.append(plain_parse(text[start..]))
  lines
}

// Parses the usual line, of one to four digits and perhaps a carriage return, all in one word.
// Returns none for any other line, and for a number that's out of range.
inline fn parse_short_line(text: [u8], start: Size, end: Size) -> Reading? {
  require start <= end, end + word_size <= text.size

  if end == start { return none }
  size = end - start - Int(text[end - 1] == '\r')
  if size < 1 or size > word_size { return none }

  // The shift drops the bytes after the number, and gives it leading zeros.
  digits = (text.load_le32(start) ^ 0x3030_3030) <<% (32 - 8 * size)
  if (digits | (digits +% 0x7676_7676)) & 0x8080_8080 != 0 { return none }  // A byte is above 9.

  // The first product joins the digits into two pairs, and the second joins the pairs.
  pairs = (digits *% 10 +% (digits >> 8)) & 0x00ff_00ff
  Reading.of((pairs *% (100 << 16 | 1)) >> 16)
}

fn plain_parse(text: [u8]) -> List<Line> {
  var lines = List<Line>(), at: Size = 0
  while at < text.size {
    end = at + text[at..].find_or_end('\n')
    lines.push(parse_line(text[at..end]))
    at = min(end + 1, text.size)
  }

  lines
}

fn parse_line(line: [u8]) -> Line {
  number = line.trim().parse_size_clamped() else return not_a_number
  Line(min(number, too_high))
}
