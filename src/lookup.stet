// Snaps readings by looking them up in a table that has a verdict for every possible line.
must not panic

import ./scan { Line, line_value_count }
import ./search { Search }
import ./tones { Choice, Verdict }

// The verdicts for one choice of tones and tolerances.
pub type Table { pub readonly source: Search, verdicts: [Verdict; line_value_count] }
  claim every line in 0..line_value_count { @verdicts[line] == @source.judge(Line(line)) }

pub fn Table.new(choice: Choice) -> Table {
  claim result.source.choice == choice

  source = Search(choice)
  var verdicts = [Verdict(0); line_value_count]
  verdicts.copy_from(source.judge_all(List.filled_by(line_value_count, line => Line(line))))
  Table { source, verdicts }
}

pub fn Table.judge_all(self, lines: [Line]) -> List<Verdict> {
  claim result.size == lines.size
  claim every i, line in lines { result[i] == @source.judge(line) }
  claim Search.snap never called  // Or `compare` would time the search under both names.

  // Going by eights lets the compiler unroll the inner loop, which is then twice as fast.
  var verdicts = List.filled(lines.size, Verdict(0)), at: Size = 0
  while at + 8 <= lines.size {
    for k in 0..8 { verdicts[at + k] = @verdicts[Int(lines[at + k])] }
    at += 8
  }

  for i in at..lines.size { verdicts[i] = @verdicts[Int(lines[i])] }
  verdicts
}
