// Snaps a reading by looking it up in a table that has a verdict for every supported reading.
must not panic

import ./search
import ./tones { Reading, Tolerance, Verdict, is_right, max_reading }

// The verdicts for one tolerance.
pub type Table { pub readonly tolerance: Tolerance, verdicts: [Verdict; max_reading + 1] }
  claim every reading in 0..=max_reading {
    @verdicts[reading] == search.snap(Reading(reading), @tolerance)
  }

pub fn Table.new(tolerance: Tolerance) -> Table {
  claim result.tolerance == tolerance

  var verdicts = [Verdict.unmatched; max_reading + 1]
  for reading in 0..verdicts.size { verdicts[reading] = search.snap(Reading(reading), tolerance) }
  Table { tolerance, verdicts }
}

pub fn Table.snap(self, reading: Reading) -> Verdict {
  claim result == search.snap(reading, @tolerance)
  claim is_right(result, reading, @tolerance)

  @verdicts[reading]
}
