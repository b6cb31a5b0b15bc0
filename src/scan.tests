import sim

test "each line gives one result, whatever its ending" {
  expect parse("") == []
  expect parse(each("885\n1514\n", "885\r\n1514\r\n", "885\n1514")) == [885, 1514]
  expect parse("\n885\n\n") == [not_a_number, 885, not_a_number]
}

test "a reading may be padded" {
  expect parse(each(" 885", "885\t ", "0885", "0000000000000000000000885")) == [885]
}

test "the supported range is 0 to 3000" {
  expect parse("0\n3000") == [0, 3000]

  // The last three would be 885 if they wrapped at 16, 32 or 64 bits.
  expect parse(each("3001", "66421", "4294968181", "18446744073709552501")) == [too_high]
}

test "anything but a whole number is invalid" {
  expect parse(each(" ", "88.5", "-885", "+885", "8 85", "885 Hz", "1O35", "885\r915", "٨٨٥"))
    == [not_a_number]
}

test "a heading loses its line ending, and nothing else" {
  heading = each("Tone (tenths)", " Tonhöhe, Relais 2\t", "88x", "\u{c}\r(?)\u{7f}", " ")
  ending = each("", "\n", "\r\n")
  expect heading_in(heading + ending) == heading.bytes
}

test "a heading may be blank or end with a CR, and needn't be UTF-8" {
  expect heading_in(each("\n", "\r\n")) == "".bytes
  expect heading_in(each("tone\r", "tone\r\r\n")) == "tone\r".bytes
  expect heading_in([0xf6, '2', '\n']) == [0xf6, '2']
}

test "a line with a control byte, or with digits and no letter, isn't a heading" {
  expect heading_in(each("a\rb", "a\u{c}b", "tone\u{b}", "\u{1f}", "88.5", "8\t8", "@[`\{\u{7f}1"))
    is none
  expect heading_in([0xf6, 0, '\n']) is none
}

test "a number is never a heading, and an empty scan has none" {
  expect heading_in(each("884\n", " 0884\t\r\n", "2019", "3001\n", "")) is none
}

// The start and the end of a text are left to the byte loop, so a line needs this on both sides to
// try the vector code.
const filler = "885\n".repeat(20)

test "the fast parser reads every short number, with either ending" {
  ending = each("\n", "\r\n")
  text = filler + List.filled_by(10_001, number => "{number}{ending}").join("") + filler
  lines = parse(text)[20..]
  expect lines.size == 10_021
  for number in 0..=10_000 {
    expect lines[number] == if number <= 3000 { Line(number) } else { too_high }
  }
}

test "the fast parser agrees with the plain one on any byte in any place" {
  line = each("7\n", "67\n", "885\n", "885\r\n", "1514\n", "1514\r\n")
  for place in 0..line.size {
    for byte in 0..=255 {
      var text = concat([filler, line, filler])
      text[filler.size + place] = u8(byte)
      expect parse(text) == plain_parse(text)
    }
  }
}

table Piece       | text: Str {
  digit           | "2"
  zero            | "0"
  reading         | "1514\n"
  line_feed       | "\n"
  carriage_return | "\r"
  space           | " "
  point           | "."
}

test "the fast parser agrees with the plain one at any place in a block" (pieces: List<Piece>) {
  middle = pieces.map(piece => piece.text).join("")
  for offset in 0..=64 {
    text = usual_lines(offset) + middle + filler.first_bytes(offset + 4)
    expect parse(text) == plain_parse(text)
  }
}

// Lines that the vector code takes, and that end this far into one of its blocks.
fn usual_lines(offset: Size) -> Text {
  "670\n" + "1000\n".repeat(offset % 4) + "670\n".repeat(16 + offset / 4 - offset % 4)
}

test "an odd line at any place in a block spoils neither neighbor" {
  odd = each("", "\r", "7", "67", "1O35", "885\r\r", "885\r7", "12345", "0000885", " 885", "885 ")
  ending = each("\n", "\r\n")
  for offset in 0..=64 {
    for neighbor in ["885", "2541"] {
      text = usual_lines(offset) + [neighbor, odd, neighbor, filler].join(ending)
      expect parse(text) == plain_parse(text)
    }
  }
}

test "the fast parser agrees with the plain one on generated scans" (line_count: u8, rarity: u8) {
  var text = ""
  for _ in 0..line_count {
    if Sim.below(rarity % 32 + 1) == 0 { text.add(sim.one_of(Piece.all).text) }
    text.add("{Sim.below(3300)}{sim.one_of(["\n", "\r\n"])}")
  }

  expect parse(text) == plain_parse(text)
}

test "the vector code takes usual lines itself" {
  text = "670\n" + each("885\n1514\n", "885\r\n1514\r\n").repeat(100)
  var lines = List.filled(300, Line(0)), count: Size = 0
  end = blocks.parse_usual_lines(text, 4, edit lines, edit count)
  expect text.size - end < 80 and lines[..count] == plain_parse(text[4..end])
}
