// The tones that a file lists, in rising order.
fn listed(contents: [u8]) -> List<(u16, Entry)> {
  selected = parse(contents)
  List
    .filled_by(tone_count, position => (standard[position], selected[position]))
    .filter(((_, entry)) => entry is not :left_out)
}

test "tones come in any order, with or without a tolerance" {
  expect listed("2541 \t 1.5%\n670\n885\t0")
    == [(670, :listed), (885, :own(:tenths(0))), (2541, :own(:share(150)))]
}

test "comments, padding and leading zeros are ignored" {
  before = each("", "\u{feff}", "\u{feff}# 670\r\n\r\n", " \t\r\u{c}", "0".repeat(30))
  after = each("", "\n", "\r\n", " \t\r\u{c}\n\n", "#670", " # 1 # 2\n#")
  expect listed("{before}885{after}") == [(885, :listed)]
  expect listed("{before}885 007{after}") == [(885, :own(:tenths(7)))]
}

test "a comment needn't be UTF-8" {
  expect listed(concat(["885 # caf", [0xe9, 0]])) == [(885, :listed)]
}

// Blank lines and comments count as lines, and the later mistake isn't the one that's named.
fn expect_problem(line: Str, expected: Problem) {
  expect parse("# Ours\n\n670 5\n{line}\nsmudge\n") fails :bad_line(4, problem)
    and problem == expected
}

test "the first bad line is named" {
  for line in ["88.5", "+885", "885,5", "885%", "885\r5", "885\u{c}5", "885\u{b}", "\u{feff}885"] {
    expect_problem(line, :not_a_number)
  }

  for line in ["886", "0", "8 85", "66421", "18446744073709552501"] {
    expect_problem(line, :not_standard)
  }

  for line in ["670", "0670 5", "670 1%"] { expect_problem(line, :repeated(670)) }
  for line in ["885 x", "885 .5%", "885 \r5"] { expect_problem(line, :bad_tolerance(:malformed)) }
  for line in ["885 5 5", "885 1 %"] { expect_problem(line, :extra_text) }
  expect_problem("885 -1", :bad_tolerance(:negative))
  expect_problem("885 100.01%", :bad_tolerance(:out_of_range))
}

test "a tolerance in tenths has to be below the lowest tone" {
  expect listed("885 669\n2541 100%") == [(885, :own(:tenths(669))), (2541, :own(:share(10_000)))]
  for line in ["885 670", "885\t+0671", "885 1000 1514", "885 9223372036854775807"] {
    expect_problem(line, :second_tone)
  }
}

test "only padding may follow a CR in a comment" {
  expect listed("885 # ours{each("\r", "\r \t\r\u{c}", "\r\r\n")}") == [(885, :listed)]
  expect listed("885\r# ours") == [(885, :listed)]
  for line in [
    "885 # ours\r1514",
    "#\r885\r",
    "# a\r \t# b",
    "885 #\r\u{b}",
    "885\r915 # a\r1514",
  ] {
    expect_problem(line, :text_after_cr)
  }
}

test "a file has to list a tone" {
  expect parse(each("", "\u{feff}", " \r\n\n", "# 885")) fails :no_tones
}

type Position = Int where 0 <= it < tone_count

// What a writer might put after a tone, and then before the next.
table Remark | text: Str {
  nothing    | ""
  tolerance  | " 5"
  comment    | " # ours"
}

table Gap      | text: Str               | is_supported: Bool {
  line_feed    | "\n"                    | true
  crlf         | "\r\n"                  | true
  padded       | "\r \u{c}\r\n"          | true
  cr           | "\r"                    | false
  cr_indented  | "\r\t"                  | false
  cr_commented | "\r# And another one\r" | false
}

test "every tone that's written is in use, or the file is refused" (
  first: (Position, Remark, Gap),
  others: List<(Position, Remark, Gap)>,
) {
  // A long file would nearly always be refused for some other line.
  written = Map.of(others.first_items(2) + [first], ((at, remark, gap)) => (at, (remark, gap)))
  var file = ""
  for position, (remark, gap) in written { file.add("{standard[position]}{remark.text}{gap.text}") }

  in_use = listed(file) catch _ {
    expect written.any((_, (_, gap)) => not gap.is_supported)
    return
  }

  expect in_use.map(((tone, _)) => tone) == written.keys().sorted().map(at => standard[at])
}
