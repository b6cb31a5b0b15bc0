// Notices when another program changes a scan, other than by adding lines to its end.
import io
import tasks

// What a regular file was like when it was opened. `tail` is its last bytes.
pub type Snapshot { pub readonly size: Size, stat: io.Stat, tail: List<u8>? }

const tail_size = 4096

pub fn Snapshot.new(file: io.File, stat: io.Stat) -> Snapshot {
  size = Size(stat.size)
  Snapshot { size, stat, tail: bytes_before(file, size) }
}

pub fn Snapshot.check(self, file: io.File) {
  if @matches(file) { return }

  // Adding a line sets the file's time just before its size, so let any such write finish.
  _ = tasks.sleep(100ms)
  if not @matches(file) { fail file.error(:changed) }
}

// A file that has grown may have been added to or written afresh. If it was added to, its old tail
// is still in the same place. Comparing all of it would take a second pass over every scan.
fn Snapshot.matches(self, file: io.File) -> Bool {
  now = file.stat()
  now == @stat or (now.size > @size and @may_grow() and bytes_before(file, @size) == @tail)
}

// Whatever is added after a line with no ending becomes part of that line, so it was half written.
fn Snapshot.may_grow(self) -> Bool {
  tail = @tail else return false
  has_no_line = tail.is_empty() or tail == "\u{feff}".bytes
  has_no_line or tail.ends_with("\n")
}

// Returns none if the file ends too soon.
fn bytes_before(file: io.File, end: Size) -> List<u8>? {
  start = max(end - tail_size, 0)
  file.read_exact(start, end - start)
}
