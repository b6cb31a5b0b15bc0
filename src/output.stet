// The format of the output: one verdict on each line.

import ./tones { Verdict, invalid, standard }

const slot_size = 16

// A line of output, padded so that every line can be copied by the same one instruction.
type Slot { bytes: [u8; slot_size], size: u8 } where size <= slot_size

const slots: [Slot; invalid + 1] = make_slots()

pub fn render(verdicts: [Verdict]) -> List<u8> {
  tested claim same as plain_render

  // Each line overwrites the padding of the one before.
  var text = List.filled(verdicts.size * slot_size, u8(0)), size = 0
  for verdict in verdicts {
    slot = slots[verdict]
    text[size..size + slot_size].copy_from(slot.bytes)
    size += slot.size
  }

  text.truncate(size)
  text
}

fn plain_render(verdicts: [Verdict]) -> List<u8> {
  var text = List<u8>()
  for verdict in verdicts { text.extend("{label(verdict)}\n") }
  text
}

fn label(verdict: Verdict) -> Text {
  match verdict {
    tones.ambiguous => "ambiguous"
    tones.unmatched => "unmatched"
    tones.out_of_range => "out-of-range"
    tones.invalid => "invalid"
    else => "{standard[verdict]}"
  }
}

fn make_slots() -> [Slot; invalid + 1] {
  var made = [Slot { bytes: [0; slot_size], size: 0 }; invalid + 1]
  for verdict in 0..made.size {
    line = "{label(Verdict(verdict))}\n"
    var bytes = [u8(0); slot_size]
    bytes[..line.size].copy_from(line.bytes)
    made[verdict] = Slot { bytes, size: u8(line.size) }
  }

  made
}
