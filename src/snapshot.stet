// Notices when another program changes a scan, other than by adding lines to its end.
import io

// What a regular file was like when it was opened. `tail` is its last bytes.
pub type Snapshot { pub readonly size: Size, stat: io.Stat, tail: List<u8>? }

const tail_size = 4096

pub fn Snapshot.new(file: io.File, stat: io.Stat) -> Snapshot {
  size = Size(stat.size)
  Snapshot { size, stat, tail: bytes_before(file, size) }
}

// A file that has grown may have been added to or written afresh. If it was added to, its old tail
// is still in the same place. Comparing all of it would take a second pass over every scan.
pub fn Snapshot.check(self, file: io.File) {
  now = file.stat()
  has_only_grown = now.size > @size and bytes_before(file, @size) == @tail
  if now != @stat and not has_only_grown { fail file.error(:changed) }
}

// Returns none if the file ends too soon.
fn bytes_before(file: io.File, end: Size) -> List<u8>? {
  start = max(end - tail_size, 0)
  file.read_exact(start, end - start)
}
