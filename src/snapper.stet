// Gives a verdict on each line of a scan, by either method.
must not panic

import ./lookup
import ./scan { Line }
import ./search
import ./tones { Reading, Tolerance, Verdict, is_right }

pub type Method = table | search

// A method that's ready to run at one tolerance.
pub type Snapper = by_table(lookup.Table) | by_search(Tolerance)

pub fn Snapper.new(method: Method, tolerance: Tolerance) -> Snapper {
  claim result.tolerance() == tolerance

  match method {
    :table => :by_table(lookup.Table(tolerance))
    :search => :by_search(tolerance)
  }
}

spec fn Snapper.tolerance(self) -> Int {
  match self {
    :by_table(verdicts) => verdicts.tolerance
    :by_search(tolerance) => tolerance
  }
}

pub fn Snapper.snap_all(self, lines: [Line]) -> List<Verdict> {
  // There's one verdict for each line, in order, and it's the right one.
  claim result.size == lines.size
  claim every i, line in lines {
    match line {
      :reading(reading) => is_right(result[i], reading, @tolerance())
      :out_of_range => result[i] is :out_of_range
      :invalid => result[i] is :invalid
    }
  }

  match self {
    :by_table(verdicts) => lines.map(line => judge(line, reading => verdicts.snap(reading)))
    :by_search(tolerance) =>
      lines.map(line => judge(line, reading => search.snap(reading, tolerance)))
  }
}

inline fn judge(line: Line, snap: fn(Reading) -> Verdict) -> Verdict {
  match line {
    :reading(reading) => snap(reading)
    :out_of_range => :out_of_range
    :invalid => :invalid
  }
}
