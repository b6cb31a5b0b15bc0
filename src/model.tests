// A slow, plain model of the spec, for the tests. It shares nothing with the program.

const tones_in_hertz = """
  67.0 69.3 71.9 74.4 77.0 79.7 82.5 85.4 88.5 91.5 94.8 97.4 100.0 103.5 107.2 110.9 114.8 118.8
  123.0 127.3 131.8 136.5 141.3 146.2 151.4 156.7 159.8 162.2 165.5 167.9 171.3 173.8 177.3 179.9
  183.5 186.2 189.9 192.8 196.6 199.5 203.5 206.5 210.7 218.1 225.7 229.1 233.6 241.8 250.3 254.1
  150.0
  """

pub const tones: List<Int> = tones_in_hertz.words()
  .map(word => word.replace(".", "").to_int() else panic("a tone is a number"))
  .sorted()

// A tone that's in use.
pub data Used { tone: Int, tolerance: Int }

pub fn all_at(tolerance: Int) -> List<Used> { tones.map(tone => Used { tone, tolerance }) }

pub fn verdict(reading: Int, in_use: [Used]) -> Text {
  match in_use.filter(used => (used.tone - reading).abs() <= used.tolerance) {
    [] => "unmatched"
    [used] => "{used.tone}"
    else => "ambiguous"
  }
}

// The greatest whole distance that's no more than so many hundredths of a percent of the tone.
pub fn widest_within(tone: Int, hundredths: Int) -> Int {
  var distance = 0
  while (distance + 1) * 100 * 100 <= tone * hundredths { distance += 1 }
  distance
}

// `verdicts` has one for each reading, from 0.
pub fn ranges(in_use: [Used], verdicts: [Text]) -> Text {
  var text = ""
  for tone in in_use.map(used => used.tone).sorted() {
    name = "{tone}"
    text.add(if verdicts.has(name) { "{name}:" } else { "{name}: none" })
    for reading, given in verdicts {
      if given != name { continue }
      if verdicts.get(reading - 1) != name { text.add(" {reading}") }
      if verdicts.get(reading + 1) != name { text.add("-{reading}") }
    }

    text.add("\n")
  }

  text
}
