# Notes

## Open questions
None.

## Rules that must always hold
1. With any tones and tolerances, the table and the search give the same result for every reading in the supported range.
2. A snapped tone is always a standard tone that's in use, and no further from its reading than that tone's tolerance.
3. A reading within tolerance of two tones in use is never snapped to either, whether or not they're neighbors.
4. A reading within tolerance of exactly one tone in use is always snapped to it.
5. The output has one verdict per reading, in the input's order.
6. A damaged line is never taken for a reading, and a run that lost input or output never looks like a success.
7. `ranges` lists a reading under a tone exactly when `snap`, given the same options, snaps it to that tone.
8. A first line that isn't a heading, by README.md's rule, gets the verdict that it gets without `--heading`.

## Other rules
- The tolerance has no default. It may be left out only if a tone file gives every tone its own, and a bad one is refused even then.
- A tolerance in tenths may be any whole number from 0 to 2^63 - 1, or to 669 in a tone file, and may have a sign, as in `+5`. A percentage may not. Both may have leading zeros, and a tone file takes just the forms that `--tolerance` does.
- A percentage is a share of the tone, and is never rounded up.
- Only `51`, `50` and `38`, written just so, name a list. Any other value of `--tones`, such as `./38`, `038` or `-`, names a file.
- A tone file has a scan's line endings, byte-order mark, padding and leading zeros, but only spaces and tabs may come between a tone and its tolerance. A comment needn't be UTF-8. If it goes on after a CR, that's what's reported of its line, even if the line has no tone or has another mistake.
- A mistake in a tone file exits with 2 before the scan is opened. The first bad line is reported ahead of any missing tolerance.
- Lines end with LF or CR LF, and the last needs no ending. A CR alone isn't one. A byte-order mark at the start is dropped.
- Spaces, tabs, CRs and form feeds around a reading are ignored, and so are leading zeros.
- In a scan, a blank line or a number with a sign or a point is `invalid`, unless it's the heading. No line is skipped, so line N of the output is always about line N of the input.
- A heading needn't be UTF-8. A first line that isn't a heading counts in `compare`, and then the scan has no heading.
- A heading loses only its LF or CR LF, and the scan's byte-order mark. Any other CR is copied, even at the very end of the scan. A scan with nothing but a byte-order mark is empty.
- After invalid lines, `snap` names the first and counts them all on standard error.
- `snap` answers each line from a terminal or a pipe, including a heading, without waiting for the next.
- A file is read up to the size that it had when it was opened. If it becomes shorter, or is written over or touched, the run fails with exit code 2 and says that the file has changed, and the verdicts that it printed can't be trusted. Adding to it is fine if it ended with LF or had no line, and so is renaming or removing it.
- A change that comes after the whole scan has been read needn't be noticed, except that `snap` watches a file whose last line had no ending until it has printed every verdict.
- A file whose size is 0 when it's opened, as those in /proc are, is read to whatever end it has a moment later.
- A file that has grown is trusted if the 4 KB before its old end are unchanged, so an edit of the same length further up, in the same run, isn't noticed.
- If standard input is a file that has been partly read, as by a script that skips a heading, or is open for writing too, then adding to it also fails the run. That needs /dev/stdin, without which no change to such a file is noticed.
- `compare` times every line of the scan but a heading, including any that are invalid or out of range.
