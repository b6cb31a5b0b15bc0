// The command line, and the exit codes.
import cli
import io
import ./input
import ./output
import ./snapper { Method, Snapper }
import ./tones { Tolerance }

// Snaps measured access tones to the standard ones. Every frequency is a whole number of tenths of
// a hertz, so 885 is 88.5 Hz.
type Command =
  | snap(Snap)  // print a verdict for each line of a scan

data Snap {
  file: cli.FileOrDash?,    // one reading on each line (default: standard input)
  tolerance: Tolerance,     // how far a reading may be from its tone
  method: Method = :table,  // how to find the tone
}

Command is cli.Cli

Snap is cli.Cli {
  file as "FILE", tolerance as "-t --tolerance TENTHS", method as "-m --method"
}

type Failure = invalid_lines(count: Int, first: Int) | write_failed(io.Error)

// An invalid line gets a verdict like any other, and only fails the run once all are written.
fn snap(options: Snap) {
  snapper = Snapper(options.method, options.tolerance)
  var lines_done = 0, invalid_count = 0, first_invalid: Int? = none
  input.each_batch(options.file?.path(), lines => {
    io.write_stdout(output.render(snapper.snap_all(lines))) catch e { fail Failure.write_failed(e) }

    invalid_count += lines.count(line => line is :invalid)
    if invalid_count > 0 and first_invalid is none {
      first_invalid = lines.find(:invalid).map(index => lines_done + index + 1)
    }

    lines_done += lines.size
  })

  if first_invalid is some(first) { fail Failure.invalid_lines(invalid_count, first) }
}

fn report(failure: Failure) -> u8 {
  match failure {
    :invalid_lines(count, first) => io.report(
      1,
      "tonesnap: line {first} isn't a whole number of tenths of a hertz (invalid lines: {count})",
    )
    :write_failed(e) if e.reason is :closed => 141  // As after `| head`, which needs no message.
    :write_failed(e) => io.report(3, "tonesnap: the output is incomplete: {e}")
  }
}

fn main() -> u8 {
  command = cli.read<Command>("tonesnap") catch e { return cli.report(e) }
  match command {
    :snap(options) => snap(options) catch e {
      return match e {
        Failure(failure) => report(failure)
        io.Error(reason) => io.report(2, "tonesnap: {reason}")
      }
    }
  }

  0
}
