// Parses a scan's usual lines with vector code, a block of 64 bytes at a time.
//
// A usual line has three or four digits, as every standard tone does, and then LF or CR LF. So it
// takes at least four bytes, and each four-byte word of a block ends at most one number. Each word
// gets a lane, which works out that number, and the lanes that have one are then packed together.
must not panic

part proofs/lanes, proofs/masks, proofs/packing, proofs/usual_lines

import masks
import ./scan { Line, is_line_start, lines_in, meaning, too_high }

const block_size = 64
pub const lane_count = 16

// Parses from the start of a line, and stores the results from `lines[count]` on. It stops before
// the first unusual line, or near the end of the text or the list, and returns where the next line
// starts. The items after the new `count` are overwritten.
pub inline fn parse_usual_lines(
  text: [u8],
  start: Size,
  edit lines: [Line],
  edit count: Size,
) -> Size {
  require start <= text.size
  proved require is_line_start(text, start)
  proved require count <= lines.size and lines[..count] == lines_in(text[..start])
  claim start <= result and is_line_start(text, result)
  claim count <= lines.size and lines[..count] == lines_in(text[..result])
  claim terminates

  if start < 4 { return start }  // A lane also reads the word before its own.

  var at = start, previous = Kinds { digits: 0, feeds: 1 << 63, endings: 0 }
  while at + block_size < text.size and count + lane_count <= lines.size {
    // Every line so far is usual, and each number that has ended is stored.
    invariant is_usual(text, start, at) and previous.comes_before(text, start, at)
    invariant lines[..count] == lines_in(text[..start]) + numbers_in(text, start, at)

    kinds = Kinds(text, at)
    kept = store_numbers(text, at, edit lines[count..count + lane_count])
    faults = kinds.faults(previous)
    spec usual_end = at + faults.trailing_zeros()
    proof {
      usual_until_fault(text, start, at, previous, kinds)
      prove every i in at..usual_end { is_plain(text, i) } by {
        usual_bytes_are_plain(text, start, usual_end, i)
      }

      prove numbers_in(text, at, usual_end).is_prefix_of(lines[count..count + kept])
      numbers_join(text, start, at, usual_end)
    }

    if faults != 0 {
      fault = masks.first_set_bit(faults)
      prove at + fault == usual_end
      proof number_ends_are_counted(text, start, at, previous, kinds, fault)
      count += (kinds.number_ends(previous) & ((u64(1) << fault) - 1)).count_ones()
      at += fault
      break
    }

    count += kept
    previous = kinds
    at += block_size
  }

  prove is_usual(text, start, at) and count <= lines.size
  prove lines[..count] == lines_in(text[..start]) + numbers_in(text, start, at)
  proof usual_lines_hold_their_numbers(text, start, at)
  spec stop = at

  // A number is stored as soon as it ends, which may be just before its line does.
  if text[at - 1] == '\r' { return at + 1 }
  while at > start and text[at - 1] != '\n' {
    invariant start <= at <= stop and line_start(text, at) == line_start(text, stop)

    at -= 1
  }

  at
}

// Has a bit for each byte of a block. `endings` has the LFs, and each CR that's followed by one.
type Kinds { digits: u64, feeds: u64, endings: u64 }

inline fn Kinds.new(text: [u8], at: Size) -> Kinds {
  require at + block_size < text.size
  claim result.describes(text, at)

  Kinds {
    digits: masks.bitmask_x64(k => text[at + k] -% '0' < 10),
    feeds: masks.bitmask_x64(k => text[at + k] == '\n'),
    endings: masks.bitmask_x64(
      k => (if text[at + k] == '\r' { text[at + k + 1] } else { text[at + k] }) == '\n'
    ),
  }
}

// Marks the bytes that are this far after a marked one, in the same block or the one before.
inline fn after(marks: u64, previous_marks: u64, distance: Int) -> u64 {
  require 0 < distance < 64
  claim every k in 0..64 {
    has_bit(result, k)
      == if k >= distance {
        has_bit(marks, k - distance)
      } else {
        has_bit(previous_marks, 64 + k - distance)
      }
  }

  (marks <<% distance) | (previous_marks >> (64 - distance))
}

// Marks the bytes that show their line to be unusual.
inline fn Kinds.faults(self, previous: Kinds) -> u64 {
  claim if @feeds & @digits == 0 and (previous.feeds >> 61) is 0 | 1 | 2 | 4 {
    before_first(result) & ~@fitting(previous) == 0
  } by bits

  // Up to the first fault, LFs are at least four bytes apart, so the products have no carries.
  first_three = (@feeds *% 0b1110) | (((previous.feeds >> 61) * 0b111) >> 2)
  fifth_digits = after(@feeds, previous.feeds, 5) & after(@digits, previous.digits, 1) & @digits
  (~@digits & (first_three | ~@endings)) | fifth_digits
}

// Marks the first byte after each number.
inline fn Kinds.number_ends(self, previous: Kinds) -> u64 {
  after(@digits, previous.digits, 1) & ~@digits
}

// Stores the numbers that end in a block, and returns how many there are. They are only right up
// to the block's first unusual line.
inline fn store_numbers(text: [u8], at: Size, edit lines: [Line]) -> Size {
  require 4 <= at, at + block_size <= text.size, lines.size == lane_count
  claim result <= lane_count
  claim every end in at..=at + block_size {
    if every i in at..end { is_plain(text, i) } {
      numbers_in(text, at, end).is_prefix_of(lines[..result])
        and (end < at + block_size or numbers_in(text, at, end).size == result)
    }
  }

  var before = [u32(0); lane_count], words = [u32(0); lane_count], numbers = [Line(0); lane_count]
  for k in 0..lane_count { before[k] = text.load_le32(at - 4 + 4 * k) }
  for k in 0..lane_count { words[k] = text.load_le32(at + 4 * k) }
  for k in 0..lane_count { numbers[k] = number_ending_in(words[k], before[k]) }
  filled = masks.bitmask_x16(k => end_flag(words[k], before[k]) != 0)
  prove are_right_lanes(text, at, numbers, filled) by {
    prove every k in 0..lane_count {
      is_right_lane(text, at + 4 * k, has_bit(filled, k), numbers[k])
    } by {
      lane_is_right(text, at + 4 * k, words[k], before[k])
    }
  }

  prove every end in at..=at + block_size {
    if every i in at..end { is_plain(text, i) } {
      numbers_in(text, at, end).is_prefix_of(picked(numbers, filled, lane_count))
        and (end < at + block_size
          or numbers_in(text, at, end) == picked(numbers, filled, lane_count))
    }
  } by {
    lanes_have_their_numbers(text, at, end, numbers, filled, lane_count)
  }

  pack(numbers, filled, edit lines)
}

// Stores the numbers of the filled lanes side by side, and returns how many there are.
inline fn pack(numbers: [Line; lane_count], filled: u16, edit lines: [Line]) -> Size {
  require lines.size == lane_count
  claim result <= lane_count and lines[..result] == picked(numbers, filled, lane_count)

  // Each half is packed by itself, since a table for all 16 lanes wouldn't fit in the cache.
  low = Int(filled & 255)
  high = Int(filled >> 8)
  var order = [u8(0); lane_count], packed = [Line(0); lane_count]
  for k in 0..8 { order[k] = set_bits.rows[low][k] }
  for k in 0..8 { order[8 + k] = set_bits.rows[high][k] | 8 }
  for k in 0..lane_count { packed[k] = numbers[order[k] & 15] }
  prove lists_bits(set_bits.rows[low], low, 8) and lists_bits(set_bits.rows[high], high, 8)
  prove every k in 0..8 { packed[k] == numbers[set_bits.rows[low][k] & 15] }
  prove every k in 0..8 { packed[8 + k] == numbers[(set_bits.rows[high][k] | 8) & 15] }

  low_count = low.count_ones()
  for k in 0..8 { lines[k] = packed[k] }
  for k in 0..8 { lines[low_count + k] = packed[8 + k] }
  prove every k in 0..low_count { lines[k] == packed[k] }
  prove every k in 0..lane_count {
    if has_bit(filled, k) { lines.get(ones_below(filled, k)) == numbers[k] }
  } by {
    halves_add_up(filled, k)
    if k < 8 {
      set_bit_is_counted(low, k)
    } else {
      prove set_bits.rows[high][ones_below(u64(high), k - 8)] == k - 8
    }
  }

  proof packed_lines_are_picked(lines, numbers, filled, lane_count)
  filled.count_ones()
}

// The four bytes that start one byte before `word` does.
inline fn one_byte_back(word: u32, before: u32) -> u32 { (word <<% 8) | (before >> 24) }

// Sets bit 4 in the byte of `word` that follows a number. A digit has that bit, unlike CR and LF.
inline fn end_flag(word: u32, before: u32) -> u32 {
  one_byte_back(word, before) & ~word & 0x1010_1010
}

inline fn number_ending_in(word: u32, before: u32) -> Line {
  Line(min(join_digits(digits_ending_in(word, before)), u32(too_high)))
}

// Returns the values of four digits, one in each byte.
inline fn digits_ending_in(word: u32, before: u32) -> u32 {
  // If two numbers end here, the second is on an unusual line, so the first is the one to keep.
  shift = end_flag(word, before).trailing_zeros() & 24
  last_four = (before >> shift) | (one_byte_back(word, before) <<% (24 - shift))

  // If there are three digits, the first of these bytes is the LF of the line before.
  last_four & if last_four & 0x10 == 0 { 0x0f0f_0f00 } else { 0x0f0f_0f0f }
}

inline fn join_digits(digits: u32) -> u32 {
  spec first = digits & 255
  spec second = (digits >> 8) & 255
  spec third = (digits >> 16) & 255
  spec fourth = digits >> 24
  claim if first <= 9 and second <= 9 and third <= 9 and fourth <= 9 {
    result == 1000 * first + 100 * second + 10 * third + fourth
  }

  // The first product joins the digits into two pairs, and the second joins the pairs.
  pairs = ((digits *% (10 << 8 | 1)) >> 8) & 0x00ff_00ff
  (pairs *% (100 << 16 | 1)) >> 16
}

// For each byte, the positions of the bits that are set in it, and then zeros.
type SetBits { rows: [[u8; 8]; 256] }
  claim every byte in 0..256 { lists_bits(@rows[byte], byte, 8) }

const set_bits: SetBits = make_set_bits()

fn make_set_bits() -> SetBits {
  var rows = [[u8(0); 8]; 256]
  for byte in 0..256 {
    var count = 0
    for bit in 0..8 {
      invariant count == ones_below(u64(byte), bit) and lists_bits(rows[byte], byte, bit)
      invariant every k in 0..bit {
        if has_bit(u64(byte), k) { ones_below(u64(byte), k) < count }
      }

      proof one_more_bit(u64(byte), bit)
      if (byte >> bit) & 1 == 1 {
        rows[byte][count] = u8(bit)
        count += 1
      }
    }
  }

  SetBits { rows }
}
