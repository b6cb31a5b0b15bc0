// The format of a scan file: one reading on each line, in decimal digits.
must not panic

import ./tones { Reading }

pub type Line = reading(Reading) | out_of_range | invalid

// Returns what each line of the text holds. The last line doesn't need a line feed.
pub fn parse(text: [u8]) -> List<Line> {
  var lines = List<Line>(), at: Size = 0
  while at < text.size {
    end = at + text[at..].find_or_end('\n')
    lines.push(parse_line(text[at..end]))
    at = min(end + 1, text.size)
  }

  lines
}

fn parse_line(line: [u8]) -> Line {
  number = line.trim().parse_size_clamped() else return :invalid
  :reading(Reading.of(number) else return :out_of_range)
}
