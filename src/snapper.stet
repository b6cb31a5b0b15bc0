// Gives a verdict on each line of a scan, by either method.
must not panic

import ./lookup
import ./scan { Line, too_high }
import ./search { Search }
import ./tones { Choice, Verdict, invalid, is_right, out_of_range }

pub type Method = table | search

// A method that's ready to run with one choice of tones and tolerances.
pub type Snapper = by_table(lookup.Table) | by_search(Search)

pub fn Snapper.new(method: Method, choice: Choice) -> Snapper {
  claim result.method() == method and result.choice() == choice

  match method {
    :table => :by_table(lookup.Table(choice))
    :search => :by_search(Search(choice))
  }
}

pub fn Snapper.method(self) -> Method {
  match self {
    :by_table(_) => :table
    :by_search(_) => :search
  }
}

pub spec fn Snapper.choice(self) -> Choice {
  match self {
    :by_table(verdicts) => verdicts.source.choice
    :by_search(finder) => finder.choice
  }
}

pub fn Snapper.snap_all(self, lines: [Line]) -> List<Verdict> {
  // There's one verdict for each line, in order, and it's the right one.
  claim result.size == lines.size
  claim every i, line in lines {
    if line.reading() is some(reading) {
      is_right(result[i], reading, @choice())
    } else {
      result[i] == if line == too_high { out_of_range } else { invalid }
    }
  }

  // The verdicts can't show which method gave them, so this says that it's the one that's named.
  claim lookup.Table.judge_all.calls.size == Int(@method() is :table)
  claim Search.judge_all.calls.size == Int(@method() is :search)

  match self {
    :by_table(verdicts) => verdicts.judge_all(lines)
    :by_search(finder) => finder.judge_all(lines)
  }
}
