// Why each lane has the number that ends in its word, and why packing keeps them in order.
part of blocks

spec fn word_holds(word: u32, text: [u8], at: Int) -> Bool {
  0 <= at <= text.size - 4
    and word & 255 == text[at]
    and (word >> 8) & 255 == text[at + 1]
    and (word >> 16) & 255 == text[at + 2]
    and word >> 24 == text[at + 3]
}

// All that a lane needs of a byte on a usual line.
spec fn is_plain(text: [u8], at: Int) -> Bool {
  4 <= at < text.size
    and (is_digit_at(text, at) or text[at] is '\r' | '\n')
    and (is_digit_at(text, at - 1) or text[at - 1] is '\r' | '\n')
    and (not is_number_end(text, at)
      or (is_digit_at(text, at - 2)
        and is_digit_at(text, at - 3)
        and (is_digit_at(text, at - 4) or text[at - 4] == '\n')))
}

proof fn usual_bytes_are_plain(text: [u8], start: Int, end: Int, at: Int) {
  require is_usual(text, start, end), start <= at < end
  claim is_plain(text, at)
}

// What the lane for the word at `at` has to work out.
spec fn is_right_lane(text: [u8], at: Int, is_filled: Bool, number: Line) -> Bool {
  (every i in at..at + 4 {
    if is_plain(text, i) and is_number_end(text, i) {
      is_filled and number == number_before(text, i)
    }
  }) and (not is_filled or any i in at..at + 4 { not is_plain(text, i) or is_number_end(text, i) })
}

spec fn byte_in(word: u32, before: u32, k: Int) -> u32 {
  require -4 <= k < 4

  if k < 0 { (before >> (8 * k + 32)) & 255 } else { (word >> (8 * k)) & 255 }
}

proof fn flag_is_set(word: u32, before: u32) {
  claim (end_flag(word, before) != 0) == any k in 0..4 {
    byte_in(word, before, k - 1) & 16 != 0 and byte_in(word, before, k) & 16 == 0
  }
}

proof fn lane_is_right(text: [u8], at: Int, word: u32, before: u32) {
  require word_holds(word, text, at), word_holds(before, text, at - 4)
  claim is_right_lane(text, at, end_flag(word, before) != 0, number_ending_in(word, before))

  prove every k in -4..4 { byte_in(word, before, k) == text[at + k] }

  flag_is_set(word, before)

  prove every i in at..at + 4 {
    if is_plain(text, i) and is_number_end(text, i) {
      number_ending_in(word, before) == number_before(text, i)
    }
  } by {
    digits_are_right(word, before, i - at)
  }
}

proof fn digits_are_right(word: u32, before: u32, k: Int) {
  require 0 <= k < 4

  spec thousands = byte_in(word, before, k - 4)
  spec hundreds = byte_in(word, before, k - 3)
  spec tens = byte_in(word, before, k - 2)
  spec ones = byte_in(word, before, k - 1)

  require thousands is '0'..='9' | '\n', hundreds is '0'..='9', tens is '0'..='9', ones is '0'..='9'
  require byte_in(word, before, k) is '\r' | '\n'

  spec digits = digits_ending_in(word, before)
  claim digits & 255 == (if thousands == '\n' { 0 } else { thousands - '0' })
  claim (digits >> 8) & 255 == hundreds - '0'
  claim (digits >> 16) & 255 == tens - '0'
  claim digits >> 24 == ones - '0'
}
