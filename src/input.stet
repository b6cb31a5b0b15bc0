// Reads a scan a piece at a time, so that a file of any size takes little memory.
import io
import ./scan { Line }

const byte_order_mark: [u8; 3] = [0xef, 0xbb, 0xbf]

// Passes on all the lines of a file, in order, a batch at a time. With no path, it reads standard
// input.
pub fn each_batch<E>(path: Path?, handle: fn([Line]) fails E) {
  var reader = io.reader_or_stdin(path)
  skip_byte_order_mark(edit reader)

  var unfinished = 0  // The size of the line that the buffer holds only the start of.
  while reader.fill(unfinished + 1) > unfinished {
    if reader.buffered()[unfinished..].find_last('\n') is some(line_feed) {
      end = unfinished + line_feed + 1
      handle(scan.parse(reader.buffered()[..end]))
      reader.skip(end)
    }

    unfinished = reader.buffered().size
  }

  if unfinished > 0 { handle(scan.parse(reader.buffered())) }
}

fn skip_byte_order_mark(edit reader: io.Reader) {
  // Testing the first byte alone means that a short line at a terminal is answered at once.
  if reader.fill(1) == 0 or reader.buffered()[0] != byte_order_mark[0] { return }
  _ = reader.fill(byte_order_mark.size)
  if reader.buffered().starts_with(byte_order_mark) { reader.skip(byte_order_mark.size) }
}
