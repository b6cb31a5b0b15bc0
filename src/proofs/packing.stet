// Why packing a block's lanes gives its numbers, in order.
part of blocks

// The numbers of the filled lanes below `end`.
spec fn picked(numbers: [Line], filled: u16, end: Int) -> [Line] {
  require 0 <= end <= numbers.size <= lane_count
  decreases end

  if end == 0 { return [] }
  earlier = picked(numbers, filled, end - 1)
  if has_bit(filled, end - 1) { earlier + [numbers[end - 1]] } else { earlier }
}

// Whether each filled lane's number is stored after those of the filled lanes below it.
spec fn is_packed(lines: [Line], numbers: [Line], filled: u16) -> Bool {
  numbers.size == lane_count and every k in 0..lane_count {
    if has_bit(filled, k) { lines.get(ones_below(filled, k)) == numbers[k] }
  }
}

proof fn packed_lines_are_picked(lines: [Line], numbers: [Line], filled: u16, end: Int) {
  require is_packed(lines, numbers, filled), 0 <= end <= numbers.size <= lane_count
  decreases end
  claim picked(numbers, filled, end).size == ones_below(filled, end)
  claim picked(numbers, filled, end).is_prefix_of(lines)

  if end > 0 {
    packed_lines_are_picked(lines, numbers, filled, end - 1)
    one_more_bit(filled, end - 1)
  }
}

// Whether a row of `set_bits` has the positions of this byte's bits below `end`.
spec fn lists_bits(row: [u8], byte: Int, end: Int) -> Bool {
  require 0 <= byte < 256, end <= 8

  every k in 0..end {
    if has_bit(u64(byte), k) { row.get(ones_below(u64(byte), k)) == u8(k) }
  }
}

proof fn set_bit_is_counted(byte: Int, k: Int) {
  require 0 <= byte < 256, 0 <= k < 8, has_bit(u64(byte), k)
  claim ones_below(u64(byte), k) < byte.count_ones() <= 8
}

proof fn halves_add_up(filled: u16, k: Int) {
  require 0 <= k < lane_count

  spec low = Int(filled & 255)
  spec high = Int(filled >> 8)
  claim if k < 8 {
    has_bit(filled, k) == has_bit(u64(low), k) and ones_below(filled, k) == ones_below(u64(low), k)
  }

  claim if k >= 8 {
    has_bit(filled, k) == has_bit(u64(high), k - 8)
      and ones_below(filled, k) == low.count_ones() + ones_below(u64(high), k - 8)
  }
}

proof fn numbers_join(text: [u8], start: Int, middle: Int, end: Int) {
  require start <= middle <= end
  decreases end - middle
  claim numbers_in(text, start, end)
    == numbers_in(text, start, middle) + numbers_in(text, middle, end)

  if middle < end { numbers_join(text, start, middle, end - 1) }
}

// At most one number ends in a word of usual lines, and its lane has it.
proof fn lane_has_its_numbers(text: [u8], at: Int, end: Int, is_filled: Bool, number: Line) {
  require is_right_lane(text, at, is_filled, number), at <= end <= at + 4
  require every i in at..end { is_plain(text, i) }

  spec in_lane = if is_filled { [number] } else { [] }
  claim numbers_in(text, at, end) == in_lane
    or (end < at + 4 and numbers_in(text, at, end).is_empty())
}

spec fn are_right_lanes(text: [u8], at: Int, numbers: [Line], filled: u16) -> Bool {
  numbers.size == lane_count and every k in 0..lane_count {
    is_right_lane(text, at + 4 * k, has_bit(filled, k), numbers[k])
  }
}

// The first `lanes` lanes have the numbers that end before `end`. If that's inside the last of
// their words, they may have one more.
proof fn lanes_have_their_numbers(
  text: [u8],
  at: Int,
  end: Int,
  numbers: [Line],
  filled: u16,
  lanes: Int,
) {
  require are_right_lanes(text, at, numbers, filled), 0 <= lanes <= lane_count
  require at <= end <= at + 4 * lanes, every i in at..end { is_plain(text, i) }
  decreases lanes
  claim numbers_in(text, at, end).is_prefix_of(picked(numbers, filled, lanes))
  claim if end == at + 4 * lanes { numbers_in(text, at, end) == picked(numbers, filled, lanes) }

  if lanes > 0 {
    last = lanes - 1
    word = at + 4 * last
    lanes_have_their_numbers(text, at, min(end, word), numbers, filled, last)
    if end > word {
      numbers_join(text, at, word, end)
      lane_has_its_numbers(text, word, end, has_bit(filled, last), numbers[last])
    }
  }
}
