// The format of a scan file: one reading on each line, in decimal digits.
must not panic

part proofs/scan

import ./blocks
import ./tones { Reading, max_reading }

// What a line holds: a Reading, or one of the two codes below. Like a Verdict, it's a number so
// that it can index a table and fill a vector's lane, and distinct so that a code can't be taken
// for a reading by mistake.
pub type Line = distinct u16 where it < line_value_count

pub const line_value_count = max_reading + 3

pub const too_high = Line(max_reading + 1)
pub const not_a_number = Line(max_reading + 2)

// Returns none for a code.
pub inline fn Line.reading(self) -> Reading? {
  // The code and the claims both call this, so a slip here would mislead them alike.
  claim match result {
    some(reading) => Int(reading) == Int(self)
    none => self == too_high or self == not_a_number
  }

  Reading.of(u16(self))
}

// What each line of a text holds. The last line doesn't need a line feed.
pub spec fn lines_in(text: [u8]) -> [Line] {
  decreases text.size

  if text.is_empty() { return [] }
  end = text.find_or_end('\n')
  [meaning(text[..end])] + lines_in(text[min(end + 1, text.size)..])
}

// What one line holds. It's a number only if it has digits and nothing else, apart from whitespace
// at its ends.
pub spec fn meaning(line: [u8]) -> Line {
  opaque

  digits = line.trim()
  if digits.is_empty() or not is_all_digits(digits) { return not_a_number }
  number = value_of_digits(digits, 10)
  if number <= max_reading { Line(number) } else { too_high }
}

pub spec fn is_all_digits(bytes: [u8]) -> Bool {
  every byte in bytes { '0' <= byte <= '9' }
}

pub spec fn is_line_start(text: [u8], at: Int) -> Bool {
  at == 0 or (0 < at <= text.size and text[at - 1] == '\n')
}

// Whether a line is this text and its ending, if it has one. A CR before the LF is the ending's.
pub spec fn is_line_of(line: [u8], text: [u8]) -> Bool {
  line == text + ['\r', '\n']
    or (line == text + ['\n'] and text.last() != '\r')
    or (line == text and text.last() != '\n')
}

// No line is skipped or counted twice, even if it's blank or damaged.
pub proof fn every_line_counts(text: [u8]) {
  claim lines_in(text).size == text.count_of('\n') + Int(not is_line_start(text, text.size))
}

// A line with a stray byte, with a gap between its digits or with no digit is never a number.
pub proof fn damage_is_noticed(line: [u8]) {
  claim every byte in line {
    if not byte.is_digit() and not byte.is_space() { meaning(line) == not_a_number }
  }

  claim every a in 0..line.size, gap in a..line.size, b in gap..line.size {
    if line[a].is_digit() and not line[gap].is_digit() and line[b].is_digit() {
      meaning(line) == not_a_number
    }
  }

  claim if not line.any(byte => byte.is_digit()) { meaning(line) == not_a_number }
}

// Whether a text's first line is a heading.
pub spec fn has_heading(text: [u8]) -> Bool {
  not text.is_empty() and is_heading_text(text[..text.find_or_end('\n')].trim())
}

// A heading has no control byte but tab, and if it has a digit it has a letter too.
spec fn is_heading_text(words: [u8]) -> Bool {
  (every byte in words { byte >= 32 or byte == '\t' })
    and ((every byte in words { not ('0' <= byte <= '9') })
      or (any byte in words { 'A' <= byte <= 'Z' or 'a' <= byte <= 'z' or byte > 127 }))
}

// Takes a scan's first line, with its ending if it has one, and returns the heading that it holds.
pub fn heading_in(first_line: [u8]) -> [u8]? {
  proved require first_line.find_or_end('\n') >= first_line.size - 1
  claim (result is not none) == has_heading(first_line)
  claim if result is some(heading) { is_line_of(first_line, heading) }

  // A copy of a reading would pass for a tone. So a heading is never a reading, and never has one
  // behind a CR, which some programs show as the start of another line.
  claim if result is not none { lines_in(first_line) == [not_a_number] }
  claim every a in 0..first_line.size, gap in a..first_line.size, b in gap..first_line.size {
    if not first_line[a].is_space() and first_line[gap] == '\r' and first_line[b].is_digit() {
      result is none
    }
  }

  if first_line.is_empty() or not reads_as_heading(first_line.trim()) { return none }
  first_line.strip_suffix("\r\n") else first_line.strip_suffix("\n") else first_line
}

// A whole scan may be on one line, so this takes a single pass, with no early exit to stop it from
// being vectorized.
simd fn reads_as_heading(words: [u8]) -> Bool {
  claim result == is_heading_text(words)

  var has_control = false, has_digit = false, has_letter = false
  for at, byte in words {
    invariant has_letter == words[..at].any(seen => seen.is_letter() or seen > 127)

    has_control |= byte < ' ' and byte != '\t'
    has_digit |= byte.is_digit()
    has_letter |= byte.is_letter() or byte > 127
  }

  not has_control and (has_letter or not has_digit)
}

pub simd fn parse(text: [u8]) -> List<Line> {
  claim result == lines_in(text)
  claim same as plain_parse

  var lines = List<Line>(), count: Size = 0, at: Size = 0
  while at < text.size {
    invariant at <= text.size and (at == text.size or is_line_start(text, at))
    invariant count <= lines.size and lines[..count] == lines_in(text[..at])
    decreases text.size - at

    lines.grow_to(count + min((text.size - at) / 4, most_at_once) + blocks.lane_count, 0)
    run_start = at
    at = blocks.parse_usual_lines(text, at, edit lines, edit count)

    // An unusual line is most often alone. If not, it's a waste to try a block after each one.
    is_among_unusual = at == run_start and at > 0
    plain_end = min(at + if is_among_unusual { plain_stretch } else { 1 }, text.size)
    lines.grow_to(count + plain_end - at, 0)
    while at < plain_end {
      invariant count <= lines.size and lines[..count] == lines_in(text[..at])

      proof one_more_line(text, at, at + text[at..].find_or_end('\n'))
      lines[count] = parse_next(text, edit at)
      count += 1
    }
  }

  lines.truncate(count)
  lines
}

const most_at_once = 1 << 16  // Without this, one huge line would get room for millions.
const plain_stretch = 256

inline fn is_padding(byte: u8) -> Bool { byte is ' ' | '\t' | '\r' | 0x0c }

// Parses the line that starts at `at`, whatever it holds, and moves `at` to the next.
inline fn parse_next(text: [u8], edit at: Size) -> Line {
  require at < text.size
  spec start = old at
  spec end = start + text[start..].find_or_end('\n')
  claim result == meaning(text[start..end]) and at == min(end + 1, text.size)

  while at < text.size and is_padding(text[at]) {
    invariant start <= at <= end and every i in start..at { is_padding(text[i]) }

    at += 1
  }

  digits_start = at
  var number: Line = 0
  while at < text.size and text[at].is_digit() {
    invariant digits_start <= at <= end and every i in digits_start..at { text[i].is_digit() }
    invariant Int(number) == min(value_of_digits(text[digits_start..at], 10), Int(too_high))

    number = Line(min(10 * u16(number) + (text[at] - '0'), u16(too_high)))
    at += 1
  }

  if at == digits_start { number = not_a_number }
  spec digits_end = at
  while at < text.size and is_padding(text[at]) {
    invariant digits_end <= at <= end and every i in digits_end..at { is_padding(text[i]) }

    at += 1
  }

  if at < text.size and text[at] != '\n' {
    number = not_a_number
    at += text[at..].find_or_end('\n')
  }

  at = min(at + 1, text.size)
  number
}

fn plain_parse(text: [u8]) -> List<Line> {
  claim result == lines_in(text)

  var lines = List<Line>(), at: Size = 0
  while at < text.size {
    end = at + text[at..].find_or_end('\n')
    proof one_more_line(text, at, end)
    lines.push(parse_line(text[at..end]))
    at = min(end + 1, text.size)
  }

  lines
}

fn parse_line(line: [u8]) -> Line {
  claim result == meaning(line)

  number = line.trim().parse_size_clamped() else return not_a_number
  Line(min(number, Int(too_high)))
}
