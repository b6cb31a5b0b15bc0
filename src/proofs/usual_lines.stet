// What it takes for lines to be usual, said a byte at a time, and why their numbers can then be
// read from the four bytes before each one's end. None of this is about vectors.
part of blocks

spec fn is_digit_at(text: [u8], at: Int) -> Bool { 0 <= at < text.size and '0' <= text[at] <= '9' }

// A run of blocks that begins at `start` only knows of one LF before that.
spec fn is_feed_at(text: [u8], start: Int, at: Int) -> Bool {
  max(start - 1, 0) <= at < text.size and text[at] == '\n'
}

spec fn is_ending_at(text: [u8], at: Int) -> Bool {
  0 <= at < text.size
    and (text[at] == '\n' or (text[at] == '\r' and at + 1 < text.size and text[at + 1] == '\n'))
}

// Whether this byte can carry on a usual line.
spec fn fits(text: [u8], start: Int, at: Int) -> Bool {
  if is_digit_at(text, at) {
    not (is_feed_at(text, start, at - 5) and is_digit_at(text, at - 1))
  } else {
    is_ending_at(text, at)
      and not is_feed_at(text, start, at - 1)
      and not is_feed_at(text, start, at - 2)
      and not is_feed_at(text, start, at - 3)
  }
}

// Whether `start..end` has only usual lines. The last may be unfinished.
spec fn is_usual(text: [u8], start: Int, end: Int) -> Bool {
  4 <= start <= end <= text.size
    and text[start - 1] == '\n'
    and every at in start..end { fits(text, start, at) }
}

spec fn is_number_end(text: [u8], at: Int) -> Bool {
  is_digit_at(text, at - 1) and not is_digit_at(text, at)
}

spec fn digit_at(text: [u8], at: Int) -> Int {
  claim 0 <= result <= 9

  if is_digit_at(text, at) { text[at] - '0' } else { 0 }
}

spec fn number_before(text: [u8], at: Int) -> Line {
  number = 1000 * digit_at(text, at - 4)
    + 100 * digit_at(text, at - 3)
    + 10 * digit_at(text, at - 2)
    + digit_at(text, at - 1)
  Line(min(number, Int(too_high)))
}

// The numbers whose ends are in `start..end`.
spec fn numbers_in(text: [u8], start: Int, end: Int) -> [Line] {
  decreases end - start

  if end <= start { return [] }
  earlier = numbers_in(text, start, end - 1)
  if is_number_end(text, end - 1) { earlier + [number_before(text, end - 1)] } else { earlier }
}

// Where the line that has reached `at` starts.
spec fn line_start(text: [u8], at: Int) -> Int {
  require 0 <= at <= text.size
  decreases at
  claim result <= at and is_line_start(text, result)
  claim every i in result..at { text[i] != '\n' }

  if is_line_start(text, at) { at } else { line_start(text, at - 1) }
}

// Where the first line starts whose number hasn't ended before `at`.
spec fn resume_point(text: [u8], at: Int) -> Int {
  require 0 < at <= text.size

  if text[at - 1] == '\r' { at + 1 } else { line_start(text, at) }
}

// An unfinished usual line has up to four digits, or else three or four and the CR of a CR LF.
proof fn last_line_is_short(text: [u8], start: Int, end: Int) {
  require is_usual(text, start, end)
  decreases end - start

  spec first = line_start(text, end)
  spec digits_end = if text[end - 1] == '\r' { end - 1 } else { end }
  claim start <= first <= digits_end <= first + 4
  claim every at in first..digits_end { is_digit_at(text, at) }
  claim if digits_end < end {
    first + 3 <= digits_end and end < text.size and text[end] == '\n'
  }

  if start < end { last_line_is_short(text, start, end - 1) }
}

// `first..digits_end` has the digits of a usual line, and `end` is its LF.
proof fn usual_line_meaning(text: [u8], first: Int, digits_end: Int, end: Int) {
  require 0 < first, first + 3 <= digits_end <= first + 4, digits_end <= end < text.size
  require text[first - 1] == '\n', every at in first..digits_end { is_digit_at(text, at) }
  require end == digits_end or (end == digits_end + 1 and text[digits_end] == '\r')
  claim meaning(text[first..end]) == number_before(text, digits_end)
}

// The numbers that end in some usual lines are just what those lines hold.
proof fn usual_lines_hold_their_numbers(text: [u8], start: Int, end: Int) {
  require is_usual(text, start, end)
  decreases end - start
  claim is_line_start(text, resume_point(text, end))
  claim lines_in(text[..resume_point(text, end)])
    == lines_in(text[..start]) + numbers_in(text, start, end)

  if start < end {
    at = end - 1
    usual_lines_hold_their_numbers(text, start, at)
    last_line_is_short(text, start, at)
    if is_number_end(text, at) {
      feed = if text[at] == '\r' { at + 1 } else { at }
      usual_line_meaning(text, line_start(text, at), at, feed)
      scan.one_more_line(text, line_start(text, at), feed)
    }
  }
}
