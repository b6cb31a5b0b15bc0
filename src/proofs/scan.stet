// Lemmas about a scan's format.
part of scan

// A text can be cut at the start of any line.
pub proof fn lines_join(first: [u8], second: [u8]) {
  require is_line_start(first, first.size) or second.is_empty()
  decreases first.size
  claim lines_in(first + second) == lines_in(first) + lines_in(second)

  if first.size > 0 and second.size > 0 {
    end = first.find_or_end('\n')
    lines_join(first[end + 1..], second)
  }
}

// The step of a parser that has reached the line in `start..end`.
pub proof fn one_more_line(text: [u8], start: Int, end: Int) {
  require is_line_start(text, start), start < text.size, start <= end <= text.size
  require end == text.size or text[end] == '\n'
  require every i in start..end { text[i] != '\n' }
  claim lines_in(text[..min(end + 1, text.size)])
    == lines_in(text[..start]) + [meaning(text[start..end])]

  line = text[start..min(end + 1, text.size)]
  lines_join(text[..start], line)
}
