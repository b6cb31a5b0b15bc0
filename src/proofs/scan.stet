// Lemmas about a scan's format.
part of scan

// A text can be cut at the start of any line.
pub proof fn lines_join(first: [u8], second: [u8]) {
  require is_line_start(first, first.size) or second.is_empty()
  decreases first.size
  claim lines_in(first + second) == lines_in(first) + lines_in(second)

  if first.size > 0 and second.size > 0 {
    end = first.find_or_end('\n')
    prove (first + second).find_or_end('\n') == end
    prove (first + second)[..end] == first[..end]
    prove (first + second)[end + 1..] == first[end + 1..] + second
    lines_join(first[end + 1..], second)
  }
}

// The step of a parser that has reached the line in `start..end`.
pub proof fn one_more_line(text: [u8], start: Int, end: Int) {
  require is_line_start(text, start), start < text.size, start <= end <= text.size
  require end == text.size or text[end] == '\n'
  require every i in start..end { text[i] != '\n' }
  claim lines_in(text[..min(end + 1, text.size)])
    == lines_in(text[..start]) + [meaning(text[start..end])]

  line = text[start..min(end + 1, text.size)]
  prove line.find_or_end('\n') == end - start
  prove line[..end - start] == text[start..end]
  prove lines_in(line) == [meaning(text[start..end])]
  prove text[..min(end + 1, text.size)] == text[..start] + line
  lines_join(text[..start], line)
}

// What a line means, if it starts with a run of whitespace, then one of digits and then one of
// whitespace. Each run is as long as it can be, and may be empty.
pub proof fn meaning_from_runs(line: [u8], digits_start: Int, digits_end: Int, end: Int) {
  require 0 <= digits_start <= digits_end <= end <= line.size
  require every i in 0..digits_start { line[i].is_space() }
  require every i in digits_start..digits_end { line[i].is_digit() }
  require every i in digits_end..end { line[i].is_space() }
  require digits_start == line.size or not line[digits_start].is_space()
  require digits_end == line.size or not line[digits_end].is_digit()
  require end == line.size or not line[end].is_space()
  claim Int(meaning(line))
    == if digits_start == digits_end or end < line.size {
      Int(not_a_number)
    } else {
      min(value_of_digits(line[digits_start..digits_end], 10), Int(too_high))
    }

  damage_is_noticed(line)
  if digits_start < digits_end and end == line.size {
    prove line.trim() == line[digits_start..digits_end]
  }
}
