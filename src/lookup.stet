// Snaps readings by looking them up in a table that has a verdict for every possible line.
must not panic

import ./scan { Line, line_value_count }
import ./search
import ./tones { Tolerance, Verdict }

// The verdicts for one tolerance.
pub type Table { pub readonly tolerance: Tolerance, verdicts: [Verdict; line_value_count] }
  claim every line in 0..line_value_count {
    @verdicts[line] == search.judge(Line(line), @tolerance)
  }

pub fn Table.new(tolerance: Tolerance) -> Table {
  claim result.tolerance == tolerance

  var verdicts = [Verdict(0); line_value_count]
  for line in 0..verdicts.size { verdicts[line] = search.judge(Line(line), tolerance) }
  Table { tolerance, verdicts }
}

pub fn Table.judge_all(self, lines: [Line]) -> List<Verdict> {
  claim result.size == lines.size
  claim every i, line in lines { result[i] == search.judge(line, @tolerance) }
  claim search.snap never called  // Or `compare` would time the search under both names.

  // Going by eights lets the compiler unroll the inner loop, which is then twice as fast.
  var verdicts = List.filled(lines.size, Verdict(0)), at: Size = 0
  while at + 8 <= lines.size {
    for k in 0..8 { verdicts[at + k] = @verdicts[Int(lines[at + k])] }
    at += 8
  }

  for i in at..lines.size { verdicts[i] = @verdicts[Int(lines[i])] }
  verdicts
}
