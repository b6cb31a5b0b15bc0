// Gives a verdict on each line of a scan, by either method.
must not panic

import ./lookup
import ./scan { Line, too_high }
import ./search
import ./tones { Tolerance, Verdict, invalid, is_right, out_of_range }

pub type Method = table | search

// A method that's ready to run at one tolerance.
pub type Snapper = by_table(lookup.Table) | by_search(Tolerance)

pub fn Snapper.new(method: Method, tolerance: Tolerance) -> Snapper {
  claim result.method() == method and result.tolerance() == tolerance

  match method {
    :table => :by_table(lookup.Table(tolerance))
    :search => :by_search(tolerance)
  }
}

pub fn Snapper.method(self) -> Method {
  match self {
    :by_table(_) => :table
    :by_search(_) => :search
  }
}

pub spec fn Snapper.tolerance(self) -> Int {
  match self {
    :by_table(verdicts) => verdicts.tolerance
    :by_search(tolerance) => tolerance
  }
}

pub fn Snapper.snap_all(self, lines: [Line]) -> List<Verdict> {
  // There's one verdict for each line, in order, and it's the right one.
  claim result.size == lines.size
  claim every i, line in lines {
    if line.reading() is some(reading) {
      is_right(result[i], reading, @tolerance())
    } else {
      result[i] == if line == too_high { out_of_range } else { invalid }
    }
  }

  // The verdicts can't show which method gave them, so this says that it's the one that's named.
  claim lookup.Table.judge_all.calls.size == Int(@method() is :table)
  claim search.judge_all.calls.size == Int(@method() is :search)

  match self {
    :by_table(verdicts) => verdicts.judge_all(lines)
    :by_search(tolerance) => search.judge_all(lines, tolerance)
  }
}
