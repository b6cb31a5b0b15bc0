// The format of a tone file: one standard tone on each line, which may have its own tolerance.
must not panic

import ./allowance
import ./selection { Entry, Selection }
import ./tones { standard, tone_count }

pub type Mistake = bad_line(number: Int, problem: Problem) | no_tones

pub type Problem =
  | not_a_number
  | not_standard
  | repeated(tone: u16)
  | bad_tolerance(allowance.Mistake)
  | second_tone
  | extra_text
  | text_after_cr

Mistake is Shown {
  fn text(self) -> LogLine {
    match self {
      :bad_line(number, problem) => "line {number}: {problem.message()}"
      :no_tones => "it lists no tone"
    }
  }
}

fn Problem.message(self) -> LogLine {
  match self {
    :not_a_number => "the tone isn't a whole number of tenths of a hertz"
    :not_standard => "the tone isn't a standard one"
    :repeated(tone) => "{tone} is already listed"
    :bad_tolerance(mistake) => "the tolerance {mistake.message}"
    :second_tone => "the tolerance is large enough to be a tone, and each tone needs its own line"
    :extra_text => "there's more than a tone and its tolerance"
    :text_after_cr => "a comment goes on after a CR, but line endings have to be LF or CR LF"
  }
}

const separators = ascii_set(" \t")

pub fn parse(contents: [u8]) -> Selection {
  // No standard tone is ever taken for a tolerance.
  claim if succeeds {
    every entry in result {
      if entry is :own(:tenths(tolerance)) {
        every tone in standard { tolerance < tone }
      }
    }
  }

  var selected: Selection = [:left_out; tone_count]
  for index, line in (contents.strip_prefix("\u{feff}") else contents).split('\n') {
    add_line(edit selected, line) catch e { fail Mistake.bad_line(index + 1, e) }
  }

  if selected.all(entry => entry is :left_out) { fail Mistake.no_tones }
  selected
}

fn add_line(edit selected: Selection, line: [u8]) {
  (fields, comment) = line.trim().cut('#')

  // An editor may show what follows a CR as more lines, whose tones the comment would hide.
  if comment is some(text) and text.has('\r') { fail Problem.text_after_cr }
  if not fields.is_empty() { add_tone(edit selected, fields.trim_end()) }
}

fn add_tone(edit selected: Selection, fields: [u8]) {
  (tone, rest) = first_field(fields)
  number = tone.parse_size_clamped() else fail Problem.not_a_number
  position = standard.find_where(known => known == number) else fail Problem.not_standard
  if selected[position] is not :left_out { fail Problem.repeated(standard[position]) }
  selected[position] = parse_entry(rest)
}

fn parse_entry(after_tone: [u8]) -> Entry {
  if after_tone.is_empty() { return :listed }

  (tolerance, rest) = first_field(after_tone)
  own = allowance.parse(tolerance) catch e { fail Problem.bad_tolerance(e) }
  if own is :tenths(tenths) and tenths >= standard[0] { fail Problem.second_tone }
  if not rest.is_empty() { fail Problem.extra_text }
  :own(own)
}

// Returns it along with the fields that follow.
fn first_field(fields: [u8]) -> ([u8], [u8]) {
  end = fields.find_in(separators) else fields.size
  (fields[..end], fields[fields.skip(end, separators)..])
}
