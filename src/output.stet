// The format of the output: one verdict on each line.
part proofs/output

import ./tones { Verdict, standard, tone_count, verdict_count }

// What's printed for these verdicts.
pub spec fn text_for(verdicts: [Verdict]) -> [u8] {
  verdicts.flat_map(verdict => line_for(verdict))
}

spec fn line_for(verdict: Verdict) -> [u8] { label_for(verdict) + ['\n'] }

pub spec fn label_for(verdict: Verdict) -> [u8] {
  if Int(verdict) < tone_count { return signed_decimal(standard[Int(verdict)]) }
  if verdict == tones.ambiguous { return "ambiguous".bytes }
  if verdict == tones.unmatched { return "unmatched".bytes }
  if verdict == tones.out_of_range { "out-of-range".bytes } else { "invalid".bytes }
}

// A verdict is exactly one line, so line N of the output is verdict N. That line is a number only
// if the verdict is a tone, and then it's that tone.
pub proof fn a_verdict_reads_back(verdict: Verdict) {
  spec line = line_for(verdict)
  claim line.find('\n') == line.size - 1
  claim match verdict.tone() {
    some(tone) => parsed_int(line[..line.size - 1]) == Int(tone)
    none => not line[0].is_digit()
  }
}

const slot_size = 16

type LineSize = u8 where it <= slot_size

// Each verdict's line, padded so that every line can be copied by the same one instruction.
type Slots { bytes: [[u8; slot_size]; verdict_count], sizes: [LineSize; verdict_count] }
  claim every v in 0..verdict_count { @bytes[v][..@sizes[v]] == line_for(Verdict(v)) }

const slots: Slots = make_slots()

// Room is made for this many lines at a time, since room for the longest possible output would
// take three times as long to clear as a usual one.
const group_size = 512
const usual_line_size = 6

pub fn render(verdicts: [Verdict]) -> List<u8> {
  claim result == text_for(verdicts)
  claim same as plain_render

  var text = List<u8>(), size: Size = 0
  text.reserve(usual_line_size * verdicts.size + slot_size * min(verdicts.size, group_size))
  for group in verdicts.chunks(group_size) {
    invariant text[..size] + text_for(_rest.remaining().flat_map(part => part))
      == text_for(verdicts)

    text.grow_to(size + group.size * slot_size, 0)
    size += write_lines(group, edit text[size..])
  }

  text.truncate(size)
  text
}

// Returns the size of what it wrote. Each line overwrites the padding of the one before.
simd fn write_lines(verdicts: [Verdict], edit text: [u8]) -> Size {
  require verdicts.size * slot_size <= text.size
  claim result <= text.size and text[..result] == text_for(verdicts)

  var size: Size = 0
  for verdict in verdicts {
    text[size..size + slot_size].copy_from(slots.bytes[Int(verdict)])
    size += slots.sizes[Int(verdict)]
  }

  size
}

fn plain_render(verdicts: [Verdict]) -> List<u8> {
  claim result == text_for(verdicts)

  var text = List<u8>()
  for verdict in verdicts { text.extend("{label(verdict)}\n") }
  text
}

fn label(verdict: Verdict) -> Text {
  claim result.bytes == label_for(verdict)

  if verdict.tone() is some(tone) { return "{tone}" }
  match verdict {
    tones.ambiguous => "ambiguous"
    tones.unmatched => "unmatched"
    tones.out_of_range => "out-of-range"
    else => "invalid"
  }
}

fn make_slots() -> Slots {
  var bytes = [[u8(0); slot_size]; verdict_count], sizes = [LineSize(0); verdict_count]
  for verdict in 0..verdict_count {
    line = "{label(Verdict(verdict))}\n"
    bytes[verdict][..line.size].copy_from(line.bytes)
    sizes[verdict] = LineSize(u8(line.size))
  }

  Slots { bytes, sizes }
}
