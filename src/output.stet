// The format of the output: one verdict on each line.

import ./tones { Verdict, verdict_count }

const slot_size = 16

type LineSize = u8 where it <= slot_size

// Each verdict's line, padded so that every line can be copied by the same one instruction.
type Slots { bytes: [[u8; slot_size]; verdict_count], sizes: [LineSize; verdict_count] }

const slots: Slots = make_slots()

// Room is made for this many lines at a time, since room for the longest possible output would
// take three times as long to clear as a usual one.
const group_size = 512
const usual_line_size = 6

pub fn render(verdicts: [Verdict]) -> List<u8> {
  tested claim same as plain_render

  var text = List<u8>(), size: Size = 0
  text.reserve(usual_line_size * verdicts.size + slot_size * min(verdicts.size, group_size))
  for group in verdicts.chunks(group_size) {
    text.grow_to(size + group.size * slot_size, 0)
    size += write_lines(group, edit text[size..])
  }

  text.truncate(size)
  text
}

// Returns the size of what it wrote. Each line overwrites the padding of the one before.
simd fn write_lines(verdicts: [Verdict], edit text: [u8]) -> Size {
  require verdicts.size * slot_size <= text.size

  var size: Size = 0
  for verdict in verdicts {
    text[size..size + slot_size].copy_from(slots.bytes[Int(verdict)])
    size += slots.sizes[Int(verdict)]
  }

  size
}

fn plain_render(verdicts: [Verdict]) -> List<u8> {
  var text = List<u8>()
  for verdict in verdicts { text.extend("{label(verdict)}\n") }
  text
}

fn label(verdict: Verdict) -> Text {
  if verdict.tone() is some(tone) { return "{tone}" }
  match verdict {
    tones.ambiguous => "ambiguous"
    tones.unmatched => "unmatched"
    tones.out_of_range => "out-of-range"
    else => "invalid"
  }
}

fn make_slots() -> Slots {
  var made = Slots { bytes: [[0; slot_size]; verdict_count], sizes: [0; verdict_count] }
  for verdict in 0..verdict_count {
    line = "{label(Verdict(verdict))}\n"
    made.bytes[verdict][..line.size].copy_from(line.bytes)
    made.sizes[verdict] = LineSize(u8(line.size))
  }

  made
}
