// Which tones a club uses, and how each comes by its tolerance.
must not panic

import ./allowance { Allowance }
import ./tones { Choice, standard, tone_count }

// A tone that's `listed` takes its tolerance from `--tolerance`.
pub type Entry = left_out | listed | own(Allowance)

// An entry for each tone in `standard`.
pub type Selection = [Entry; tone_count]

pub const all_tones: Selection = [:listed; tone_count]

const beyond_the_38: [u16] = [
  693, 1500, 1598, 1655, 1713, 1773, 1835, 1899, 1966, 1995, 2065, 2291, 2541,
]

// Returns none unless it's the name of a usual list.
pub fn named(name: Str) -> Selection? {
  match name {
    "51" => all_tones
    "50" => all_but([1500])
    "38" => all_but(beyond_the_38)
    else => none
  }
}

fn all_but(left_out: [u16]) -> Selection {
  var selected = all_tones
  for position, tone in standard {
    if left_out.has(tone) { selected[position] = :left_out }
  }

  selected
}

// Returns none if a tone is left with no tolerance.
pub fn resolve(selected: Selection, fallback: Allowance?) -> Choice? {
  claim (result is none) == (fallback is none and selected.has(:listed))
  claim if result is some(choice) {
    every position, tone in standard {
      match selected[position] {
        :left_out => choice[position] is none
        :listed => fallback is some(allowed) and choice[position] == allowed.for_tone(tone)
        :own(allowed) => choice[position] == allowed.for_tone(tone)
      }
    }
  }

  var choice: Choice = [none; tone_count]
  for position, tone in standard {
    allowed = match selected[position] {
      :left_out => continue
      :listed => try fallback
      :own(own) => own
    }

    choice[position] = allowed.for_tone(tone)
  }

  choice
}
