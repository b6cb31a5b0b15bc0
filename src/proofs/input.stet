// Why the pieces of a file have each of its lines once.
part of input

// Where the lines of the piece that starts at `at` begin.
spec fn first_line_at(bytes: [u8], at: Int) -> Int {
  require 0 <= at <= bytes.size
  claim mark_size(bytes) <= result <= bytes.size

  if at == 0 { return mark_size(bytes) }
  min(at + bytes[at - 1..].find_or_end('\n'), bytes.size)
}

proof fn pieces_join(bytes: [u8], start: Int, end: Int) {
  require 0 <= start < end <= bytes.size

  spec first = first_line_at(bytes, start)
  spec next = first_line_at(bytes, end)
  claim first <= next
  claim lines_before(bytes, end) == lines_before(bytes, start) + lines_in(bytes[first..next])

  scan.lines_join(bytes[mark_size(bytes)..first], bytes[first..next])
}
