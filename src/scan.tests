test "each line gives one result, whatever its ending" {
  expect parse("") == []
  expect parse(each("885\n1514\n", "885\r\n1514\r\n", "885\n1514")) == [885, 1514]
  expect parse("\n885\n\n") == [not_a_number, 885, not_a_number]
}

test "a reading may be padded" {
  expect parse(each(" 885", "885\t ", "0885", "0000000000000000000000885")) == [885]
}

test "the supported range is 0 to 3000" {
  expect parse("0\n3000") == [0, 3000]

  // The last three would be 885 if they wrapped at 16, 32 or 64 bits.
  expect parse(each("3001", "66421", "4294968181", "18446744073709552501")) == [too_high]
}

test "anything but a whole number is invalid" {
  expect parse(each(" ", "88.5", "-885", "+885", "8 85", "885 Hz", "1O35", "885\r915", "٨٨٥"))
    == [not_a_number]
}

// The end of a text is left to the plain parser, so a line needs this after it to try the fast one.
const filler = "885\n".repeat(20)

test "the fast parser reads every short number, with either ending" {
  ending = each("\n", "\r\n")
  text = List.filled_by(10_001, number => "{number}{ending}").join("") + filler
  lines = parse(text)
  expect lines.size == 10_021
  for number in 0..=10_000 {
    expect lines[number] == if number <= 3000 { number } else { too_high }
  }
}

test "the fast parser agrees with the plain one on any byte in any place" {
  line = each("7\n", "67\n", "885\n", "1514\n", "1514\r\n")
  for place in 0..line.size {
    for byte in 0..=255 {
      var text = concat([line, filler])
      text[place] = u8(byte)
      expect parse(text) == plain_parse(text)
    }
  }
}

table Piece       | text: Str {
  digit           | "2"
  zero            | "0"
  reading         | "1514\n"
  line_feed       | "\n"
  carriage_return | "\r"
  space           | " "
  point           | "."
}

test "the fast parser agrees with the plain one at any place in a block" (pieces: List<Piece>) {
  middle = pieces.map(piece => piece.text).join("")
  for offset in 0..=block_size {
    text = "0".repeat(offset) + "\n" + middle + filler.first_bytes(offset + word_size)
    expect parse(text) == plain_parse(text)
  }
}
