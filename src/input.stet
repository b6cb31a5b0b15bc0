// Reads a scan a piece at a time, so that a file of any size takes little memory, and works on
// several pieces at once.
part proofs/input

import cores
import io
import ./scan { Line, is_line_start, lines_in }
import ./snapshot { Snapshot }

const byte_order_mark: [u8; 3] = [0xef, 0xbb, 0xbf]

// What each line of an input holds. A byte-order mark at its start isn't part of a line.
pub spec fn all_lines(bytes: [u8]) -> [Line] { lines_in(bytes[mark_size(bytes)..]) }

spec fn mark_size(bytes: [u8]) -> Int {
  if appears_at(bytes, byte_order_mark, 0) { byte_order_mark.size } else { 0 }
}

// A piece of this size stays in a core's cache, along with all that's made from it.
const piece_size = 192 * 1024

// Only one core at a time can write, or read from a pipe, so more than these would only wait.
const most_cores_for_file = 8
const most_cores_for_stream = 2

// When the lines from a slow writer are passed on.
pub table Pace   | fewest_bytes: Size {
  at_once        | 0
  in_full_pieces | 60 * 1024
}

// Passes all the lines of a file to `work`, a batch at a time and on any core, and then passes the
// results to `add` in the file's order. With no path, it reads standard input.
//
// `begin` makes the first total. It gets the heading, if one is allowed and the file has one, and
// then `work` doesn't get that line.
pub inline fn fold<S: Owned, R: Copy + Owned, E: Copy>(
  path: Path?,
  pace: Pace,
  allows_heading: Bool,
  begin: fn(take List<u8>?) -> S fails E | io.Error,
  work: concurrent fn(take List<Line>) -> R,
  add: concurrent fn(edit S, take R) fails E | io.Error,
) -> S fails E | io.Error {
  source = open(path)
  {
    match source {
      :file(file, Snapshot { size, .. }) if size > piece_size => {
        var pieces = Pieces { size }
        heading = if allows_heading { pieces.take_heading(file) } else { none }
        initial = begin(heading)

        // Each core reads its own pieces of a large file.
        cores.at_most(most_cores_for_file)
        (total, _) = cores.fold_stream(
          pieces,
          Pieces.next,
          :in_order,
          initial,
          ((start, end)) => work(parse_piece(file, size, start, end)),
          add,
        )

        source.check_unchanged()
        total
      }
      else => {
        var unread = Stream(source.reader(), pace)
        heading = if allows_heading { take_heading(edit unread.reader) } else { none }
        initial = begin(heading)

        // A short file is done sooner than a thread can start.
        cores.at_most(if source is :file(_, _) { 1 } else { most_cores_for_stream })
        (total, finished) = cores.fold_stream(
          unread,
          (edit stream) => {
            // Checking after every read also stops a run that's adding to its own input.
            chunk = stream.next()
            source.check_unchanged()
            chunk
          },
          :in_order,
          initial,
          chunk => work(chunk.parse()),
          add,
        )

        // The reads may run ahead of `add`, so the rest of that line may have come since the last
        // check.
        if finished.has_stopped_in_line { source.check_unchanged() }
        total
      }
    }
  } catch io.Error(e) {
    // A `Reader` calls its file busy when it has become shorter.
    fail if source is :file(file, _) and e.reason is :busy { file.error(:changed) } else { e }
  }
}

type Source =
  | file(io.File, Snapshot)
  | special(io.File)       // Anything else with a name, such as a named pipe.
  | rest_of_file(io.Stat)  // Standard input that has been partly read, or is open for writing too.
  | stdin                  // A pipe or a terminal.

const stdin_path: Path = "/dev/stdin"

fn open(path: Path?) -> Source {
  opened: io.File? = if path is some(named) { io.open(named) } else { io.open_stdin() }
  file = take opened else return open_in_order()
  stat = file.stat()
  if stat.kind is not :file { return :special(file) }
  at_start = Snapshot(file, stat)
  :file(file, at_start)
}

// Standard input is taken for a pipe if the system won't say what it is.
fn open_in_order() -> Source {
  found = io.stat(stdin_path) catch io.Error { reason: :denied, .. } { none }
  if found is some(stat) and stat.kind is :file { :rest_of_file(stat) } else { :stdin }
}

fn Source.reader(self) -> io.Reader {
  match self {
    // The files in /proc have contents, though their size is 0.
    :file(file, Snapshot { size, .. }) if size > 0 => file.reader(max_bytes: size)
    :file(file, _) | :special(file) => file.reader()
    :rest_of_file(_) | :stdin => io.stdin()
  }
}

fn Source.check_unchanged(self) {
  match self {
    :file(file, at_start) => at_start.check(file)
    // Its offset is unknown, so a read can't be stopped at its old size, and it mustn't even grow.
    :rest_of_file(at_start) => if io.stat(stdin_path) != at_start {
      fail io.error(stdin_path, :changed)
    }
    :special(_) | :stdin => {}
  }
}

type Pieces { size: Size, at: Size = 0 }
  claim @at <= @size

// Returns the offsets where the next piece starts and ends.
fn Pieces.next(edit self) -> (Size, Size)? {
  // Each piece starts where the last one ended, and they only stop at the end of the file.
  claim @size == old @size
  claim match result {
    some((start, end)) => start == old @at and start < end and end == @at
    none => old @at == @size and @at == @size
  }

  if @at == @size { return none }
  start = @at
  @at = min(start + piece_size, @size)
  (start, @at)
}

// If the file has a heading, this returns it, and the pieces start on the next line.
fn Pieces.take_heading(edit self, file: io.File) -> List<u8>? {
  require @at == 0

  // The pieces will give every line but the heading, which would have been invalid.
  claim never uses files except [files.read]
  claim @size == old @size
  claim every contents: List<u8> {
    if succeeds and io.holds(file.name, contents) and @size <= contents.size {
      match result {
        some(heading) => lines_before(contents[..@size], @at) == [scan.not_a_number]
          and scan.has_heading(contents[mark_size(contents[..@size])..@size])
          and scan.is_line_of(contents[mark_size(contents[..@size])..@at], heading)
        none => @at == 0 and not scan.has_heading(contents[mark_size(contents[..@size])..@size])
      }
    }
  }

  var reader = file.reader(max_bytes: @size)
  skip_byte_order_mark(edit reader)
  heading = try take_heading(edit reader)
  if reader.position() > @size { panic("a reader stops at its max_bytes") }
  @at = reader.position()
  heading
}

// The lines of a file that start before this offset.
spec fn lines_before(bytes: [u8], at: Int) -> [Line] {
  require 0 <= at <= bytes.size
  claim if at == 0 { result.is_empty() }
  claim if at == bytes.size { result == all_lines(bytes) }

  lines_in(bytes[mark_size(bytes)..first_line_at(bytes, at)])
}

// Parses the lines that start in `start..end`, of a file that had this size when it was opened.
fn parse_piece(file: io.File, size: Size, start: Size, end: Size) -> List<Line> {
  require start < end <= size

  // Wherever a file is cut, no line is lost, split or repeated.
  claim never uses files except [files.read]
  claim if succeeds {
    io.File.read_exact never failed and io.File.read_exact never returned none
  }

  claim every contents: List<u8> {
    if succeeds and io.holds(file.name, contents) and size <= contents.size {
      lines_before(contents[..size], start) + result == lines_before(contents[..size], end)
    }
  } by {
    pieces_join(contents[..size], start, end)
  }

  // The byte before the piece says if a line starts there. A few after it usually finish its last.
  from = max(start - 1, 0)
  var text = file.read_exact(from, min(end + 16, size) - from) else fail file.error(:changed)
  last_byte = end - 1 - from
  first_line = if start > 0 {
    1 + (text[..last_byte].find('\n') else return [])
  } else if text.starts_with(byte_order_mark) {
    byte_order_mark.size
  } else {
    0
  }

  var searched = last_byte
  while from + text.size < size and not text[searched..].has('\n') {
    invariant last_byte <= searched <= text.size
      and from + text.size <= size
      and first_line <= text.size
    invariant every i in last_byte..searched { text[i] != '\n' }
    invariant every contents: List<u8> {
      if io.holds(file.name, contents) and size <= contents.size {
        text == contents[from..from + text.size]
          and from + first_line == first_line_at(contents[..size], start)
      }
    }

    searched = text.size
    more = min(piece_size, size - from - searched)
    text.append(file.read_exact(from + searched, more) else fail file.error(:changed))
  }

  text.truncate(searched + text[searched..].find_or_end('\n') + 1)
  prove every contents: List<u8> {
    if io.holds(file.name, contents) and size <= contents.size {
      text == contents[from..from + text.size]
        and from + text.size == first_line_at(contents[..size], end)
    }
  }

  scan.parse(text[first_line..])
}

type Stream {
  reader: io.Reader,
  pace: Pace,
  unfinished: List<u8> = [],          // The line that has only partly arrived.
  has_stopped_in_line: Bool = false,  // The input has ended, and its last line had no ending.
}
  // A line is never held back once its end has arrived.
  claim not @unfinished.has('\n')

// Whole lines. The first is kept apart, so that joining it to its start doesn't copy the rest.
type Chunk { first_line: List<u8>, bytes: List<u8>, rest_start: Size }
  claim @rest_start <= @bytes.size
  claim @rest_start == @bytes.size or is_line_start(@first_line, @first_line.size)

spec fn Chunk.text(self) -> [u8] { @first_line + @bytes[@rest_start..] }

// All that a function has taken from its reader so far.
spec fn arrived() -> [u8] {
  io.Reader.next.calls.flat_map(call => (call.result else none) else [])
}

fn Stream.new(take reader: io.Reader, pace: Pace) -> Stream {
  // It drops a byte-order mark, and nothing else.
  claim never uses files except [files.read]
  claim if succeeds { result.unfinished.is_empty() and io.Reader.fill never failed }
  claim every contents: List<u8> {
    if succeeds and io.holds(reader.name, contents) and reader.position() == 0 {
      result.reader.position() == mark_size(contents[..min(contents.size, reader.end)])
    }
  }

  var stream = Stream { reader, pace }
  skip_byte_order_mark(edit stream.reader)
  stream
}

fn Stream.next(edit self) -> Chunk? {
  claim if succeeds { io.Reader.next never failed and io.Reader.fill never failed }

  // Every byte from `Reader.next` is passed on once and in order, and a chunk only ends where a
  // line does. A claim can't rule out `Reader.skip`, so that's left to the tests.
  claim never uses files except [io.Reader.fill, io.Reader.next]
  claim if succeeds {
    match result {
      some(chunk) => chunk.text() + @unfinished == old @unfinished + arrived()
        and (is_line_start(chunk.text(), chunk.text().size)
          or (io.Reader.next returned none and @unfinished.is_empty()))
      none => io.Reader.next returned none and (old @unfinished + arrived()).is_empty()
    }
  }

  _ = @reader.fill(@pace.fewest_bytes)
  while @reader.next() is some(received) {
    var bytes = received
    if bytes.find_last('\n') is some(last_feed) {
      var first_line = replace(edit @unfinished, bytes.split_off(last_feed + 1))
      rest_start = bytes.find_or_end('\n') + 1
      first_line.extend(bytes[..rest_start])
      return Chunk { first_line, bytes, rest_start }
    }

    @unfinished.append(bytes)
  }

  if @unfinished.is_empty() { return none }
  @has_stopped_in_line = true
  Chunk { first_line: @unfinished.take(), bytes: [], rest_start: 0 }
}

fn Chunk.parse(self) -> List<Line> {
  claim result == lines_in(@text()) by { scan.lines_join(@first_line, @bytes[@rest_start..]) }

  scan.parse(@first_line) + scan.parse(@bytes[@rest_start..])
}

fn skip_byte_order_mark(edit reader: io.Reader) {
  // It only waits for a byte while all before it match, so a short line is answered at once.
  for at, expected in byte_order_mark {
    if reader.fill(at + 1) <= at or reader.buffered()[at] != expected { return }
  }

  reader.skip(byte_order_mark.size)
}

// Whether this is the right heading for a text, and the right number of its bytes to take with it.
// The line that's taken would have been invalid, and the lines that are left read as they did.
spec fn is_heading_taken(text: [u8], heading: List<u8>?, taken: Int) -> Bool {
  match heading {
    some(found) => scan.has_heading(text)
      and taken == min(text.find_or_end('\n') + 1, text.size)
      and scan.is_line_of(text[..taken], found)
      and lines_in(text) == [scan.not_a_number] + lines_in(text[taken..])
    none => taken == 0 and not scan.has_heading(text)
  }
}

// Takes the reader's next line if it's a heading, and otherwise takes nothing.
fn take_heading(edit reader: io.Reader) -> List<u8>? {
  spec start = old reader.position()
  claim never uses files except [files.read]
  claim if succeeds { io.Reader.fill never failed }
  claim every contents: List<u8> {
    spec end = min(contents.size, reader.end)
    if succeeds and io.holds(reader.name, contents) and start <= end {
      is_heading_taken(contents[start..end], result, reader.position() - start)
    }
  }

  // It asks for just one more byte than it has, so that it never waits for the second line.
  var line_size: Size = 0
  while reader.fill(line_size + 1) > line_size {
    invariant reader.position() == start
      and reader.name == old reader.name
      and reader.end == old reader.end
    invariant line_size <= reader.buffered().size
    invariant every contents: List<u8> {
      if io.holds(reader.name, contents) and line_size > 0 {
        start + line_size <= min(contents.size, reader.end)
          and every i in start..start + line_size { contents[i] != '\n' }
      }
    }

    buffered = reader.buffered()
    line_size = min(line_size + buffered[line_size..].find_or_end('\n') + 1, buffered.size)
    if buffered[line_size - 1] == '\n' { break }
  }

  heading = copy try scan.heading_in(reader.buffered()[..line_size])
  reader.skip(line_size)
  heading
}
