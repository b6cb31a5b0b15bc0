// What a block's masks say about its bytes.
part of blocks

spec fn Kinds.describes(self, text: [u8], at: Int) -> Bool {
  every k in 0..64 {
    has_bit(@digits, k) == is_digit_at(text, at + k)
      and has_bit(@feeds, k) == (text.get(at + k) == '\n')
      and has_bit(@endings, k) == is_ending_at(text, at + k)
  }
}

// All that the block at `at` needs of the one before it.
spec fn Kinds.comes_before(self, text: [u8], start: Int, at: Int) -> Bool {
  has_bit(@digits, 63) == is_digit_at(text, at - 1)
    and every k in 59..64 { has_bit(@feeds, k) == is_feed_at(text, start, at - 64 + k) }
}

// The same test as `fits`, on masks.
spec fn Kinds.fitting(self, previous: Kinds) -> u64 {
  first_three = after(@feeds, previous.feeds, 1)
    | after(@feeds, previous.feeds, 2)
    | after(@feeds, previous.feeds, 3)
  fifth = after(@feeds, previous.feeds, 5) & after(@digits, previous.digits, 1)
  (@digits & ~fifth) | (~@digits & @endings & ~first_three)
}

// Marks the bytes before the first marked one.
spec fn before_first(marks: u64) -> u64 { ~marks & (marks -% 1) }

proof fn is_before_first(marks: u64, k: Int) {
  require 0 <= k < marks.trailing_zeros()
  claim has_bit(before_first(marks), k)
}

// The bytes before a block's first fault carry on the usual lines.
proof fn usual_until_fault(text: [u8], start: Int, at: Int, previous: Kinds, kinds: Kinds) {
  require is_usual(text, start, at), at + block_size < text.size
  require previous.comes_before(text, start, at), kinds.describes(text, at)

  spec fault = kinds.faults(previous).trailing_zeros()
  claim is_usual(text, start, at + fault)

  prove kinds.feeds & kinds.digits == 0

  // The LFs of usual lines are far apart, so the last three bytes had one at most.
  prove not (has_bit(previous.feeds, 62) and has_bit(previous.feeds, 61))
  prove (previous.feeds >> 61) is 0 | 1 | 2 | 4
  prove every i in at..at + fault { fits(text, start, i) } by {
    fitting_bit(text, start, at, previous, kinds, i - at)
    is_before_first(kinds.faults(previous), i - at)
  }
}

proof fn fitting_bit(text: [u8], start: Int, at: Int, previous: Kinds, kinds: Kinds, k: Int) {
  require 4 <= start <= at, at + block_size < text.size, 0 <= k < 64
  require previous.comes_before(text, start, at), kinds.describes(text, at)
  claim has_bit(kinds.fitting(previous), k) == fits(text, start, at + k)
}

spec fn ones_below(mask: u64, end: Int) -> Int {
  require 0 <= end < 64

  (mask & ((u64(1) << end) - 1)).count_ones()
}

proof fn one_more_bit(mask: u64, k: Int) {
  require 0 <= k < 63
  claim ones_below(mask, k + 1) == ones_below(mask, k) + Int(has_bit(mask, k))
}

proof fn number_ends_are_counted(
  text: [u8],
  start: Int,
  at: Int,
  previous: Kinds,
  kinds: Kinds,
  end: Int,
) {
  require previous.comes_before(text, start, at), kinds.describes(text, at), 0 <= end < 64
  decreases end
  claim ones_below(kinds.number_ends(previous), end) == numbers_in(text, at, at + end).size

  if end > 0 {
    number_ends_are_counted(text, start, at, previous, kinds, end - 1)
    one_more_bit(kinds.number_ends(previous), end - 1)
    prove has_bit(kinds.number_ends(previous), end - 1) == is_number_end(text, at + end - 1)
  }
}
