// The format of the output: one verdict on each line.

import ./tones { Verdict, standard }

pub fn render(verdicts: [Verdict]) -> List<u8> {
  var text = List<u8>()
  for verdict in verdicts { text.extend("{label(verdict)}\n") }
  text
}

fn label(verdict: Verdict) -> Text {
  match verdict {
    :snapped(tone) => "{standard[tone]}"
    :ambiguous => "ambiguous"
    :unmatched => "unmatched"
    :out_of_range => "out-of-range"
    :invalid => "invalid"
  }
}
