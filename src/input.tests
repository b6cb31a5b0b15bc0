import random
import system { FakeDisk, FakeStdin }
import tasks

with Fs, Disk, FileInfo, FileControl = FakeDisk.new(), Stdin = slow_writer()

fn slow_writer() -> FakeStdin {
  var stdin = FakeStdin.new("885\n15")
  stdin.after(1s, "14\n67")
  stdin.after(2s, "0")
  stdin
}

fn file_with(text: Str) -> io.File {
  io.save("scan", text)
  io.open("scan")
}

// One part is longer than a piece's spare bytes, so that finishing its line takes another read.
table Part  | text: Str {
  digit     | "2"
  reading   | "1514\n"
  line_feed | "\n"
  crlf      | "\r\n"
  zeros     | "00000000000000000000"
  mark      | "\u{feff}"
}

test "each line belongs to one piece, wherever the file is cut" (parts: List<Part>, cut: u8) {
  text = parts.map(part => part.text).join("")
  file = file_with(text)
  step = 1 + Int(cut % 24)
  var lines = List<Line>(), start: Size = 0
  while start < text.size {
    end = min(start + step, text.size)
    lines.append(parse_piece(file, text.size, start, end))
    start = end
  }

  expect lines == scan.parse(text.trim_prefix("\u{feff}"))
}

test "a file that has become shorter is an error" {
  file = file_with("0".repeat(100))
  expect parse_piece(file, 101, each(0, 90), 95) fails io.Error { reason: :changed, .. }
}

test "what's added to a file after it was opened isn't read" {
  expect parse_piece(file_with("885\n1514\n"), 6, 0, 5) == [885, 15]
}

fn batches_from_stdin(pace: Pace) -> List<List<Line>> {
  fold(
    none,
    pace,
    false,
    _ => List<List<Line>>(),
    lines => lines,
    (edit all, take lines) => all.push(lines),
  )
}

test "a slow writer's lines can be passed on as each is finished" {
  expect batches_from_stdin(:at_once) == [[885], [1514], [670]]
}

test "a first line that starts like a byte-order mark doesn't wait for the second"
    with Stdin = FakeStdin.new([0xef, '\n']) {
  Stdin.after(5s, "884\n")
  expect batches_from_stdin(:at_once) == [[scan.not_a_number], [884]]
}

// Every byte that the reading of a stream treats in its own way.
const telling_bytes: [u8] = [0xef, 0xbb, 0xbf, '\n', '\r', '8', 'h']

test "each line is passed on as soon as its end arrives" with Stdin = FakeStdin.new("") {
  text = List.filled_by(each(0..=3), _ => telling_bytes[each(0..telling_bytes.size)]) + ['\n']
  var expected = List<Int>()
  for second, byte in concat([text, "884\n"]) {
    Stdin.after(1s * second, [byte])
    if byte == '\n' { expected.push(second) }
  }

  start = Clock.monotonic()
  seconds = fold(
    none,
    :at_once,
    each(false, true),
    heading => List.filled(Int(heading is not none), (Clock.monotonic() - start).seconds()),
    lines => lines.size,
    (edit all, count) => all.grow_by(count, (Clock.monotonic() - start).seconds()),
  )

  expect seconds == expected
}

test "a slow writer's lines can be gathered, so that there are enough to time" {
  expect batches_from_stdin(:in_full_pieces) == [[885, 1514], [670]]
}

fn lines_from(path: Path?, pace: Pace) -> List<Line> {
  fold(
    path,
    pace,
    false,
    _ => List<Line>(),
    lines => lines,
    (edit all, take lines) => all.append(lines),
  )
}

test "a stream has the same lines however its bytes arrive" (parts: List<Part>, cut: u8, pace: Pace)
    with Stdin = FakeStdin.new("") {
  text = parts.map(part => part.text).join("")
  for n, bytes in text.bytes.chunks(1 + Int(cut % 24)).list() { Stdin.after(1s * n, bytes) }
  expect lines_from(none, pace) == scan.parse(text.trim_prefix("\u{feff}"))
}

test "a stream is read whole or fails, whatever goes wrong" with Stdin = FakeStdin.new("") {
  Stdin.after(0s, "\u{feff}885\n15")
  Stdin.after(1s, "14\r\n\n67")
  Stdin.after(2s, "0")
  pace = each(Pace.all)
  simulate(() => {
    lines = lines_from(none, pace) catch io.Error(_) { return }
    expect lines == [885, 1514, scan.not_a_number, 670]
  })
}

// Saves a file with one line that starts in each of four pieces. The lines are invalid from their
// first byte, which makes them quick to parse, and the readings after them mark their order.
fn save_four_pieces() -> List<Line> {
  smudge = "x".repeat(piece_size - 100)
  io.save("scan", [670, 885, 1514, 2541].map(tone => "{smudge}\n{tone}\n").join(""))
  [670, 885, 1514, 2541].flat_map(tone => [scan.not_a_number, Line(tone)])
}

test "a file's pieces keep their order, however the cores take turns" {
  expected = save_four_pieces()
  expect simulate(only: [], () => lines_from("scan", :at_once)) == expected
}

test "a file is read whole or fails, whatever goes wrong" {
  expected = save_four_pieces()
  simulate(() => {
    lines = lines_from("scan", :at_once) catch io.Error(_) { return }
    expect lines == expected
  })
}

data Headed { heading: List<u8>?, lines: List<Line> = [] }

fn headed_from(path: Path?, pace: Pace) -> Headed {
  fold(
    path,
    pace,
    true,
    heading => Headed { heading },
    lines => lines,
    (edit all, take lines) => all.lines.append(lines),
  )
}

// A plain model. The first line may be a heading, and the others are as ever.
fn split_heading(contents: Str) -> Headed {
  lines = scan.parse(contents.trim_prefix("\u{feff}"))
  if lines.is_empty() { return Headed { heading: none } }

  first_line = contents.lines()[0]  // `Str.lines` drops a byte-order mark itself.
  left = first_line.trim().bytes
  has_control = left.any(byte => byte is 0..=8 | 10..=31)
  has_digit = left.any(byte => byte is '0'..='9')
  has_letter = left.any(byte => byte is 'A'..='Z' | 'a'..='z' | 128..=255)
  if has_control or (has_digit and not has_letter) { return Headed { heading: none, lines } }

  Headed { heading: copy first_line.bytes, lines: copy lines[1..] }
}

test "a heading loses only the byte-order mark that starts the scan" {
  io.save("scan", "\u{feff}\u{feff}tone\n")
  expect headed_from("scan", :at_once) == Headed { heading: copy "\u{feff}tone".bytes }
}

test "a stream has the same heading however its bytes arrive" (
  parts: List<Part>,
  cut: u8,
  pace: Pace,
) with Stdin = FakeStdin.new("") {
  text =
    each("", "Tonhöhe ", "\u{feff}Tone", "Tone\r", "884,") + parts.map(part => part.text).join("")
  for n, bytes in text.bytes.chunks(1 + Int(cut % 24)).list() { Stdin.after(1s * n, bytes) }
  expect headed_from(none, pace) == split_heading(text)
}

test "a file's heading may end anywhere in a piece, or be all that it has" {
  size = each(0, 10, piece_size - 1, piece_size, 2 * piece_size + 1)
  rest = each("", "\r\n", "\n885\ntone\n{"x".repeat(piece_size)}\n1514")
  text = each("", "\u{feff}") + "h".repeat(size) + rest
  io.save("scan", text)
  is_right = headed_from("scan", :at_once) == split_heading(text)
  expect is_right
}

test "a number on the first line of a large file is kept" {
  first_line = each("884", "\u{feff}884", "0".repeat(piece_size) + "884")
  io.save("scan", "{first_line}\n{"x".repeat(piece_size)}\n670")
  expect headed_from("scan", :at_once)
    == Headed { heading: none, lines: [884, scan.not_a_number, 670] }
}

test "a first line of a large file that isn't a heading is invalid" {
  first_line = each("88.5", "\u{feff}884,1507", "h".repeat(piece_size) + "\r884")
  io.save("scan", "{first_line}\n{"x".repeat(piece_size)}\n670")
  expect headed_from("scan", :at_once)
    == Headed { heading: none, lines: [scan.not_a_number, scan.not_a_number, 670] }
}

test "a heading isn't read past the size that its file had when it was opened" {
  var pieces = Pieces { size: 4 }
  expect pieces.take_heading(file_with("tones\n885\n")) == "tone".bytes
  expect pieces.next() is none
}

test "a heading is read whole or the run fails, whatever goes wrong"
    with Stdin = FakeStdin.new("") {
  Stdin.after(0s, "\u{feff}To")
  Stdin.after(1s, "ne\r")
  Stdin.after(2s, "\n885\n{"x".repeat(100)}")
  io.save("scan", "\u{feff}Tone\r\n885\n{"x".repeat(piece_size)}")
  path: Path? = if each(false, true) { "scan" } else { none }
  simulate(() => {
    found = headed_from(path, :at_once) catch io.Error(_) { return }
    expect found == Headed { heading: copy "Tone".bytes, lines: [885, scan.not_a_number] }
  })
}

// What another program may do to a scan. Each happens in place, so an open file sees it.
type Change = append | cut_short | overwrite_line | insert_line | remove_line | replace_all

// A scan's lines. The smudges between the readings are quick to parse.
fn random_scan(edit rng: random.Rng, size: Int) -> List<Text> {
  smudge = "x".repeat(495)
  List.filled_by(size / 500, _ => "{smudge}\n{rng.between(670, 999)}\n")
}

fn Change.apply(self, edit lines: List<Text>, edit rng: random.Rng) {
  at = rng.below(lines.size)
  match self {
    :append => lines.append(random_scan(edit rng, rng.between(500, 50_000)))
    :cut_short => lines.truncate(at)
    :overwrite_line => lines[at] = "7".repeat(lines[at].size - 1) + "\n"
    :insert_line => lines.insert(at, "1514\n")
    :remove_line => _ = lines.remove(at)
    :replace_all => lines = random_scan(edit rng, rng.between(500, 1000 * lines.size))
  }
}

// Reads the scan, and gives it these contents as the line with this index is passed on.
fn lines_while_changing(path: Path?, changed: Str, at: Int = 0) -> List<Line> {
  cores.at_most(1)  // Or the whole scan could be read ahead of the change.
  fold(
    path,
    :at_once,
    false,
    _ => List<Line>(),
    lines => lines,
    (edit all, take lines) => {
      if all.size <= at < all.size + lines.size {
        _ = tasks.sleep(1s)
        file = io.open_to_write("scan")
        file.write_at(0, changed)
        file.resize(changed.size)
      }

      all.append(lines)
    },
  )
}

test "a file that changes gives the lines that it had, or fails" (seed: u64, change: Change) {
  set_time_limit(120s)
  var rng = random.new(seed)
  var lines = random_scan(edit rng, each(20_000, 2 * piece_size + 20_000))
  original = lines.join("")
  io.save("scan", original)
  change.apply(edit lines, edit rng)

  found = lines_while_changing("scan", lines.join("")) catch io.Error(e) {
    expect e.reason is :changed
    expect change is not :append  // A scan that's still being logged can be read.
    return
  }

  is_original = found == scan.parse(original)
  expect is_original
}

test "a half-written reading that's finished during the run fails it" {
  start = "{"x".repeat(2 * piece_size)}\n100"
  io.save("scan", start)
  expect lines_while_changing("scan", start + "0\n") fails io.Error { reason: :changed, .. }
}

test "a file that grows at any point fails the run just if its last line had no ending" {
  smudge = "x".repeat(each(0, 20_000, 2 * piece_size))
  last_line = each("", "100", "100\r", " ")
  original = "885\n{smudge}\r\n{last_line}"
  expected = scan.parse(original)
  grown = original + each("0", "\n", "0\n670\n")
  at = each(0..expected.size)
  io.save("scan", original)
  if last_line.is_empty() {
    expect lines_while_changing("scan", grown, at) == expected
  } else {
    expect lines_while_changing("scan", grown, at) fails io.Error { reason: :changed, .. }
  }
}

test "half a line that's added just after a file is opened isn't read" {
  io.save("scan", "885\n")
  source = open("scan")
  io.open_to_write("scan").add("100")
  expect source.reader().read_all() == "885\n".bytes
}

test "a scan that's emptied during the run is said to have changed" {
  io.save("scan", "885\n{"x".repeat(8 * piece_size)}\n100")
  expect lines_while_changing("scan", "") fails io.Error { reason: :changed, .. }
}

test "a scan that's cut short anywhere is said to have changed" {
  original = "885\n{"x".repeat(each(100_000, 8 * piece_size))}\n1514\n"
  io.save("scan", original)
  kept = each(0, 4, 50_000, original.size - 5, original.size - 1)
  expect lines_while_changing("scan", original[..kept]) fails io.Error { reason: :changed, .. }
}
