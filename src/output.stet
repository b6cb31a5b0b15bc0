// The format of the output: one verdict on each line.

import ./tones { Tone, Verdict, standard, tone_count }

const slot_size = 16

// A line of output, padded so that every line can be copied by the same one instruction.
type Slot { bytes: [u8; slot_size], size: u8 } where size <= slot_size

const slots: [Slot; tone_count + 4] = make_slots()

pub fn render(verdicts: [Verdict]) -> List<u8> {
  tested claim same as plain_render

  // Each line overwrites the padding of the one before.
  var text = List.filled(verdicts.size * slot_size, u8(0)), size = 0
  for verdict in verdicts {
    slot = slots[slot_index(verdict)]
    text[size..size + slot_size].copy_from(slot.bytes)
    size += slot.size
  }

  text.truncate(size)
  text
}

fn plain_render(verdicts: [Verdict]) -> List<u8> {
  var text = List<u8>()
  for verdict in verdicts { text.extend("{label(verdict)}\n") }
  text
}

fn label(verdict: Verdict) -> Text {
  match verdict {
    :snapped(tone) => "{standard[tone]}"
    :ambiguous => "ambiguous"
    :unmatched => "unmatched"
    :out_of_range => "out-of-range"
    :invalid => "invalid"
  }
}

// This is a sum because a `match` compiles to a jump, which real scans make hard to predict.
fn slot_index(verdict: Verdict) -> Int {
  Int(verdict is :unmatched)
    + 2 * Int(verdict is :out_of_range)
    + 3 * Int(verdict is :invalid)
    + if verdict is :snapped(tone) { 4 + Int(tone) } else { 0 }
}

fn make_slots() -> [Slot; tone_count + 4] {
  var made = [Slot { bytes: [0; slot_size], size: 0 }; tone_count + 4]
  snapped = List.filled_by(tone_count, tone => Verdict.snapped(Tone(tone)))
  for verdict in snapped + [:ambiguous, :unmatched, :out_of_range, :invalid] {
    line = "{label(verdict)}\n"
    var bytes = [u8(0); slot_size]
    bytes[..line.size].copy_from(line.bytes)
    made[slot_index(verdict)] = Slot { bytes, size: u8(line.size) }
  }

  made
}
