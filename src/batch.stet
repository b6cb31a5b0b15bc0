// What `snap` makes of a batch of lines. Its claims are SPEC.md's rules, said of the printed text.
part proofs/batch

import ./output
import ./scan { Line, too_high }
import ./snapper { Snapper }
import ./tally { Tally }
import ./tones { Verdict, is_right, standard }

pub data Batch { text: List<u8>, counts: Tally }

pub fn Batch.new(snapper: Snapper, lines: [Line]) -> Batch {
  // There's one line of text for each line of the scan, in order, and nothing after the last.
  spec printed = result.text.parts('\n')
  claim printed.size == lines.size + 1 and printed[lines.size].is_empty()
  claim every n, line in lines { is_answer(printed[n], line, snapper.tolerance()) }
  claim result.counts.describes(lines)

  verdicts = snapper.snap_all(lines)
  proof output.one_line_each(verdicts)
  prove every n, line in lines {
    is_answer(output.label_for(verdicts[n]), line, snapper.tolerance())
  } by {
    right_verdict_is_answer(verdicts[n], line, snapper.tolerance())
  }

  Batch { text: output.render(verdicts), counts: Tally(lines) }
}

// Whether this is what to print for a line. It doesn't go by verdicts or their codes.
pub spec fn is_answer(printed: [u8], line: Line, tolerance: Int) -> Bool {
  reading = line.reading() else {
    return printed == if line == too_high { "out-of-range".bytes } else { "invalid".bytes }
  }

  near = standard.filter(tone => is_within(tone, reading, tolerance))
  printed == match near.size {
    0 => "unmatched".bytes
    1 => signed_decimal(near[0])
    else => "ambiguous".bytes
  }
}

spec fn is_within(tone: Int, reading: Int, tolerance: Int) -> Bool {
  (tone - reading).abs() <= tolerance
}
