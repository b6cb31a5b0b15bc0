# Reviews

## 2027-01-07, of 5169d10
**No bug found.**

### What was tried
- About 2,100 random scans against a separate model, by name, redirected, open for writing, piped and trickled, with and without `--heading`, by both methods, and with random lists, tone files and tolerances. They had odd lines, byte-order marks, CR LF, and lines that end near the edge of a buffer or a piece. `snap`, `ranges` and `compare`'s counts all matched.
- A terminal, sockets, non-blocking and named pipes, links, names that aren't UTF-8, and a writer or a reader that stalls for two minutes.
- A full disk, closed streams, signals, and odd or repeated options.
- A scan that's cut short, added to or written over during the run, or is the run's own output. Two scans joined, and `snap` piped into itself.
- A 4.8 GB file, 4.3 billion piped lines and a 240 MB heading. Counts and line numbers were right, and `--heading` took no longer on 50 million readings.

### For the owner to decide
Each of these follows README.md or NOTES.md, but could hurt a user. All exit with 0 and give no warning. The worst is first.

1. **With `--heading`, a scan whose lines end with CR alone isn't snapped at all.** `printf 'Tone\r884\r1507\r' | tonesnap snap --heading -t 10` prints its input back. Spreadsheets save "CSV (Macintosh)" that way, and the raw readings, pasted back, pass for snapped tones. Without the option it exits with 1. Should a heading with a CR inside it be refused?
2. **In a tone file whose lines end with CR alone, a comment hides every later tone.** With the file `1500 # military\r1514\r` and `-t 1%`, both 1507 and 1514 are printed as `1500`. With LF, both are `ambiguous`. Should such a file be refused?
3. **With `--heading`, a damaged first reading passes for a heading.** `printf '88.5\n884\n'` gives `88.5` and `885`. The ticket wanted a script to be able to tell a clean scan from a damaged one. Should a heading need a letter?
4. **A heading that's only a number is snapped.** With `--heading -t 10`, `printf '2019\n884\n'` gives `unmatched` and `885`, so a column that's named for its year loses its name. Should that be copied, or get a warning?
5. **A last line that's cut short is taken as whole.** A scan that was still being logged ended in `100` when it was opened, and in `1000\n` before the run was over. That line's verdict was `unmatched`. Likewise, a tone file that's cut from `1000 15` to `1000 1` is accepted. Should the half-written line of a file that has grown fail the run?
6. **Some edits during a run aren't noticed.** In a 10 MB scan, lines 2 and 1,800,001 were written over and a line was added. The output had the old verdict for the first and the new one for the second, so it matched neither version. An edit of the same length that put the file's time back was missed too. Is that acceptable?

### What's called proved
README.md now names three gaps, each of which was tried with a slip in a scratch copy.
- Cutting a large file's heading to 100 bytes still proved `Pieces.take_heading`'s claims. They don't say that the heading ends where its line does.
- Using all 51 tones when the tone file can't be read still proved `choose`'s claims, and no claim of `main` speaks of that read. With that slip, `main`'s proof did reach its search limit, but on the claim about writes.
- Always demanding `--tolerance` still proved `choose`'s claims. No claim says that a run with nothing wrong succeeds.
