// Lists the readings that would be snapped to each tone.
import ./scan { Line }
import ./snapper { Snapper }
import ./tones { Choice, Reading, Verdict, is_right, max_reading, standard, tone_count }

// Both ends are included.
data Run { low: Reading, high: Reading }

data Row { tone: Position, runs: List<Run> }

type Position = Int where 0 <= it < tone_count

pub fn report(choice: Choice) -> Text {
  rows(choice).map(row => "{standard[row.tone]}: {show(row.runs)}\n").join("")
}

fn show(runs: [Run]) -> Text {
  if runs.is_empty() { "none" } else { runs.map(run => "{run.low}-{run.high}").join(" ") }
}

fn rows(choice: Choice) -> List<Row> {
  // Each tone in use has one row, in rising order.
  claim result.map(row => Int(row.tone))
    == range_list(0, tone_count).filter(tone => choice[tone] is not none)

  // A reading is listed under a tone just when that's its verdict, by the rule that `snap` follows.
  claim every row in result, reading in 0..=max_reading {
    covers(row.runs, reading) == is_right(Verdict(row.tone), reading, choice)
  }

  claim every row in result { are_apart(row.runs) }

  verdicts = Snapper(:table, choice).snap_all(List.filled_by(max_reading + 1, line => Line(line)))
  var found = List<Row>()
  for tone in 0..tone_count {
    if choice[tone] is not none {
      found.push(Row { tone, runs: runs_of(Verdict(tone), verdicts) })
    }
  }

  found
}

// `verdicts` has one for each reading.
fn runs_of(wanted: Verdict, verdicts: [Verdict]) -> List<Run> {
  require verdicts.size == max_reading + 1
  claim every reading, verdict in verdicts { covers(result, reading) == (verdict == wanted) }
  claim are_apart(result)

  var runs = List<Run>()
  for reading, verdict in verdicts {
    if verdict != wanted { continue }
    if runs.last() is some(last) and last.high + 1 == reading {
      runs[runs.size - 1].high = Reading(reading)
    } else {
      runs.push(Run { low: Reading(reading), high: Reading(reading) })
    }
  }

  runs
}

spec fn covers(runs: [Run], reading: Int) -> Bool {
  any run in runs { run.low <= reading <= run.high }
}

// Whether they rise, none is empty, and no two could be joined into one.
spec fn are_apart(runs: [Run]) -> Bool {
  (every run in runs { run.low <= run.high })
    and every i in 1..runs.size { runs[i - 1].high + 1 < runs[i].low }
}
