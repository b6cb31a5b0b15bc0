# Notes

## Open questions
- **Which tones are standard?** SPEC.md doesn't list them. The program uses the usual 50 CTCSS tones, from 67.0 to 254.1 Hz, and also the military 150.0 Hz. That makes 150.0 and 151.4 Hz the spec's two close tones: they are 1.4 Hz apart, and no other pair is closer than 2.3 Hz. If 150.0 isn't wanted, it has to come out of the list in src/tones.stet and the one in the tests.
- **How is a reading written?** "In tenths of a hertz" is taken to mean a whole number, such as `885` for 88.5 Hz. A line such as `88.5` is marked invalid, since a file that could use either unit would leave `100` open to a guess.
- **What is the supported range?** It's taken to be the sub-audible band, from 0 to 300.0 Hz.
- **May a scan still be growing while it's read?** It's taken that it may, which leaves a gap in rule 6. A file that has grown is trusted if the 4 KB before its old end are unchanged, so an edit of the same length further up, in the same run, isn't noticed. Failing on any change would close the gap, but would refuse a log that's still being written.
- **Should a last line with no ending be trusted?** It's taken as whole, since many editors write one. So in a scan that was cut off, or is partway through a write, `1514` may be read as `151`. That's `unmatched` at any tolerance below 519, and the run succeeds. The alternative is to mark such a line `invalid`.

## Rules that must always hold
1. For every reading in the supported range, the table and the search give the same result.
2. A snapped tone is always a standard tone within the tolerance of its reading.
3. A reading within tolerance of two tones is never snapped to either.
4. A reading within tolerance of exactly one tone is always snapped to it.
5. The output has one verdict per reading, in the input's order.
6. A damaged line is never taken for a reading, and a run that lost input or output never looks like a success.

## Other rules
- The tolerance has no default, and may be any whole number from 0 to 2^63 - 1.
- Lines end with LF or CR LF, and the last needs no ending. A byte-order mark at the start is dropped.
- Spaces, tabs, CRs and form feeds around a reading are ignored, and so are leading zeros.
- A blank line or a number with a sign is `invalid`. No line is skipped, so line N of the output is always about line N of the input.
- After invalid lines, `snap` names the first and counts them all on standard error.
- `snap` answers each line from a terminal or a pipe without waiting for the next.
- A file is read up to the size that it had when it was opened. If it becomes shorter, or is written over or touched, the run fails with exit code 2, and the verdicts that it printed can't be trusted. Adding lines to its end is fine, and so is renaming or removing it.
- If standard input is a file that has been partly read, as by a script that skips a heading, or is open for writing too, then adding to it also fails the run. That needs /dev/stdin, without which no change to such a file is noticed.
- `compare` times every line of the scan, including any that are invalid or out of range.
