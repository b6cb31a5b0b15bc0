// The command line, and the exit codes.
must be proved

import cli
import io
import ./allowance { Allowance }
import ./batch { Batch }
import ./compare
import ./input
import ./ranges
import ./scan { Line }
import ./selection { Selection }
import ./snapper { Method, Snapper }
import ./tally { Tally }
import ./tone_file
import ./tones { Choice }

// Snaps measured access tones to the standard ones. Every frequency is a whole number of tenths of
// a hertz, so 885 is 88.5 Hz. If a scan begins with a heading, give snap or compare --heading.
type Command =
  | snap(Snap)        // print a verdict for each line of a scan
  | compare(Compare)  // time the table and the search on a scan
  | ranges(Ranges)    // print the readings that would be snapped to each tone

data Snap {
  file: cli.FileOrDash?,    // one reading on each line (default: standard input)
  tolerance: Text?,         // how far a reading may be from its tone, as 10 or 1.5%
  tones: cli.Setting?,      // the tones in use: 51 (the default), 50, 38 or a tone file
  method: Method = :table,  // how to find the tone
  heading: Bool = false,    // copy the first line if it's a heading
}

data Compare {
  file: cli.FileOrDash?,  // one reading on each line (default: standard input)
  tolerance: Text?,       // how far a reading may be from its tone, as 10 or 1.5%
  tones: cli.Setting?,    // the tones in use: 51 (the default), 50, 38 or a tone file
  heading: Bool = false,  // skip the first line if it's a heading
}

data Ranges {
  tolerance: Text?,     // how far a reading may be from its tone, as 10 or 1.5%
  tones: cli.Setting?,  // the tones in use: 51 (the default), 50, 38 or a tone file
}

Command is cli.Cli

Snap is cli.Cli {
  file as "FILE",
  tolerance as "-t --tolerance AMOUNT",
  tones as "--tones LIST",
  method as "-m --method"
}

Compare is cli.Cli {
  file as "FILE", tolerance as "-t --tolerance AMOUNT", tones as "--tones LIST"
}

Ranges is cli.Cli {
  tolerance as "-t --tolerance AMOUNT", tones as "--tones LIST"
}

type Failure =
  | bad_tone_file(name: Text, mistake: tone_file.Mistake)
  | invalid_lines(count: Int, first: Int)
  | no_readings
  | write_failed(io.Error)

fn choose(tolerance: Text?, list: cli.Setting?) -> Choice {
  // It's made from the tolerance and the list that were asked for.
  claim if succeeds { selection.resolve returned some(result) }
  claim before selection.resolve(_, fallback) {
    match tolerance {
      some(text) => fallback is some(allowed) and allowance.parse(text) returned allowed
      none => fallback is none
    }
  }

  claim before selection.resolve(selected, _) {
    match list {
      some(name) => select(name) returned selected
      none => selected == selection.all_tones
    }
  }

  fallback: Allowance? = if tolerance is some(text) { parse_tolerance(text) } else { none }
  selected = if list is some(name) { select(name) } else { selection.all_tones }
  selection.resolve(selected, fallback) else fail cli.invalid("tonesnap", "--tolerance is needed")
}

fn select(list: cli.Setting) -> Selection {
  if selection.named(list.text()) is some(usual) { return usual }

  contents = io.read("{list.setting()}")
  tone_file.parse(contents) catch e { fail Failure.bad_tone_file(list.text(), e) }
}

fn parse_tolerance(text: Str) -> Allowance {
  allowance.parse(text) catch e { fail cli.invalid("tonesnap", "--tolerance {e.message}") }
}

fn write(bytes: [u8]) {
  io.write_stdout(bytes) catch e { fail Failure.write_failed(e) }
}

// Prints the heading, if there is one, and returns the counts so far. It takes up a line's number.
fn deliver_heading(take heading: List<u8>?) -> Tally {
  claim if succeeds { io.write_stdout never failed }
  claim if succeeds {
    match old heading {
      some(text) => io.printed() == text + ['\n'] and result == Tally { lines: 1 }
      none => io.write_stdout never called and result == Tally {}
    }
  }

  var line = take heading else return Tally {}
  line.push('\n')
  write(line)
  Tally { lines: 1 }
}

fn deliver(done: Batch, edit total: Tally) {
  claim if succeeds { io.write_stdout never failed }
  claim if succeeds { io.printed() == done.text }
  claim every earlier: List<Line>, lines: List<Line> {
    if succeeds and (old total).describes(earlier) and done.counts.describes(lines) {
      total.describes(earlier + lines)
    }
  }

  write(done.text)
  total.add(done.counts)
}

// An invalid line gets a verdict like any other, and only fails the run once all are written.
fn run_snap(options: Snap) {
  claim before Snapper.snap_all(running, _) {
    running.method() == options.method
      and choose(options.tolerance, options.tones) returned running.choice()
  }

  // Nothing but a heading and verdicts is printed.
  claim never uses Stdout except [deliver_heading, deliver]

  // A heading is only printed if it was asked for, and then once, ahead of every verdict.
  claim before deliver_heading(heading) {
    deliver never called and (options.heading or heading is none)
  }

  claim if succeeds { deliver_heading.calls.size == 1 }

  // It only succeeds after writing as many batches as it made, and checking their total.
  claim if succeeds { deliver.calls.size == Batch.new.calls.size }
  claim if succeeds {
    any input.fold<Tally> returned total { check_lines(total) returned _ }
  }

  // These keep the proof of main's claims short.
  claim if succeeds {
    input.parse_piece never failed and input.Stream.next never failed
  }

  claim if succeeds { input.Source.check_unchanged never failed }
  claim if succeeds { io.write_stdout never failed }

  snapper = Snapper(options.method, choose(options.tolerance, options.tones))
  counts = input.fold(
    options.file?.path(),
    :at_once,
    options.heading,
    heading => deliver_heading(heading),
    lines => Batch(snapper, lines),
    (edit total, done) => deliver(done, edit total),
  )

  check_lines(counts)
}

fn check_lines(counts: Tally) {
  claim every lines: List<Line> {
    if counts.describes(lines) { succeeds == not lines.has(scan.not_a_number) }
  }

  if counts.first_invalid is some(first) { fail Failure.invalid_lines(counts.invalid, first) }
}

fn run_compare(options: Compare) {
  claim before compare.Methods.new(choice) {
    choose(options.tolerance, options.tones) returned choice
  }

  // These keep the proof of main's claims short.
  claim if succeeds {
    input.parse_piece never failed and input.Stream.next never failed
  }

  claim if succeeds { input.Source.check_unchanged never failed }
  claim if succeeds { io.write_stdout never failed }

  methods = compare.Methods(choose(options.tolerance, options.tones))
  (trial, counts) = input.fold(
    options.file?.path(),
    :in_full_pieces,
    options.heading,
    _ => (compare.Trial(), Tally {}),
    lines => (methods.time_round(lines), Tally(lines), lines),
    (edit total, (timed, counted, lines)) => {
      if timed is some(round) { total.0.add(lines, round) }
      total.1.add(counted)
    },
  )

  if counts.readings == 0 { fail Failure.no_readings }

  times = trial.finish(methods)
  write("lines: {counts.lines.with_commas()}, readings in range: {counts.readings.with_commas()}\n")
  write("{times.summary()}\n")
}

fn run_ranges(options: Ranges) {
  claim if succeeds {
    any choose(tolerance, list) returned choice {
      tolerance == options.tolerance
        and list == options.tones
        and io.printed() == ranges.report(choice).bytes
    }
  }

  write(ranges.report(choose(options.tolerance, options.tones)))
}

fn run(command: Command) {
  match command {
    :snap(options) => run_snap(options)
    :compare(options) => run_compare(options)
    :ranges(options) => run_ranges(options)
  }
}

fn report(failure: Failure) -> u8 {
  match failure {
    :bad_tone_file(name, mistake) => io.report(2, "tonesnap: {name}: {mistake}")
    :invalid_lines(count, first) => io.report(
      1,
      "tonesnap: line {first} isn't a whole number of tenths of a hertz (invalid lines: {count})",
    )
    :no_readings => io.report(1, "tonesnap: the scan has no readings in range to time")
    :write_failed(e) if e.reason is :closed => 141  // As after `| head`, which needs no message.
    :write_failed(e) => io.report(3, "tonesnap: the output is incomplete: {e}")
  }
}

fn main() -> u8 {
  // A run that lost input or output never looks like a success.
  claim if result == 0 { io.write_stdout never failed }
  claim if result == 0 {
    input.parse_piece never failed and input.Stream.next never failed
  }

  claim if result == 0 { input.open never failed and input.Stream.new never failed }
  claim if result == 0 {
    input.take_heading never failed and input.Pieces.take_heading never failed
  }

  claim if result == 0 { input.Source.check_unchanged never failed }
  claim if result == 0 { run_snap never failed and run_compare never failed }
  claim if result == 0 { run_ranges never failed and choose never failed }

  command = cli.read<Command>("tonesnap") catch e { return cli.report(e) }
  run(command) catch e {
    return match e {
      Failure(failure) => report(failure)
      cli.Error(mistake) => cli.report(mistake)
      io.Error(reason) => io.report(2, "tonesnap: {reason}")
    }
  }

  0
}
