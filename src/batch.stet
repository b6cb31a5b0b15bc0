// What `snap` makes of a batch of lines. Its claims are SPEC.md's rules, said of the printed text.
part proofs/batch

import ./output
import ./scan { Line, too_high }
import ./snapper { Snapper }
import ./tally { Tally }
import ./tones { Choice, Verdict, is_right, standard, tone_count }

pub data Batch { text: List<u8>, counts: Tally }

pub fn Batch.new(snapper: Snapper, lines: [Line]) -> Batch {
  // There's one line of text for each line of the scan, in order, and nothing after the last.
  spec printed = result.text.parts('\n')
  claim printed.size == lines.size + 1 and printed[lines.size].is_empty()
  claim every n, line in lines { is_answer(printed[n], line, snapper.choice()) }
  claim result.counts.describes(lines)

  verdicts = snapper.snap_all(lines)
  proof output.one_line_each(verdicts)
  prove every n, line in lines {
    is_answer(output.label_for(verdicts[n]), line, snapper.choice())
  } by {
    right_verdict_is_answer(verdicts[n], line, snapper.choice())
  }

  Batch { text: output.render(verdicts), counts: Tally(lines) }
}

// Whether this is what to print for a line. It doesn't go by verdicts or their codes.
pub spec fn is_answer(printed: [u8], line: Line, choice: Choice) -> Bool {
  reading = line.reading() else {
    return printed == if line == too_high { "out-of-range".bytes } else { "invalid".bytes }
  }

  near = range_list(0, tone_count).filter(tone => is_within(tone, reading, choice))
  printed == match near.size {
    0 => "unmatched".bytes
    1 => signed_decimal(standard[near[0]])
    else => "ambiguous".bytes
  }
}

spec fn is_within(tone: Int, reading: Int, choice: Choice) -> Bool {
  choice.get(tone) is some(some(tolerance)) and (Int(standard[tone]) - reading).abs() <= tolerance
}
