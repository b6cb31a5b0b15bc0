# Reviews

## 2027-01-07, of c4efbf2
**One small bug: a late answer.** No wrong verdict was found.

### The bug
**From a pipe or a terminal, a first line that's only the byte 0xEF isn't answered until more input comes.** That's `ï` in Latin-1, or a byte of noise from a serial line.

- **Input:** `{ printf '\357\n'; sleep 5; printf '884\n'; } | tonesnap snap -t 10`
- **Right answer:** `invalid` at once, and `885` five seconds later. NOTES.md says that `snap` answers each line from a terminal or a pipe, including a heading, without waiting for the next.
- **What it did:** it printed nothing for five seconds, and then both lines. With `--heading`, the heading is held back in the same way. Every other one-byte first line is answered at once.

The verdicts and the exit code are right, and few users will meet it. A caller that waits for each answer before it sends the next line would hang.

### What was tried
These are places where the review below didn't look. Both `stet build`'s and `stet release`'s programs were used for the first two.
- 6,000 tone files, most of them damaged, against a separate model: stray bytes, signs, and numbers that would wrap at 16, 32 or 64 bits. The verdicts on all 3,001 readings, the refusals and their line numbers matched.
- Every byte in every place of a usual line, by both methods, and again under valgrind, which hides AVX-512.
- `compare`'s times, on 1 to 50 million lines, from a file and a pipe, and on a busy machine. On the largest, the method that it called faster was also faster in `snap`.
- About 1,200 runs with a read, a write, a `stat` or a thread's start made to fail. None exited with 0 and wrong output.
- 1,200 runs on a scan that a logger was adding to, 240,000 exchanges with a caller that waits for each answer, stopping and resuming, and Ctrl-D or a hang-up at a terminal.
- Time and memory on 15 shapes of 48 MB scan, such as blank, padded, binary and one long line. None took half a second.
- Tone files from pipes and links, UTF-16 scans, files in /proc and /sys, dates from 1901 to 2440, and low limits on open files and memory.

### For the owner to decide
These add to the six cases below. Each follows README.md or NOTES.md, exits with 0 and gives no warning. The worst is first.

1. **Two tones on one line of a tone file are read as a tone and its tolerance.** With the file `885 1000` and `-t 10`, the readings 670, 1000 and 1514 are all printed as `885`, since it takes everything from 0 to 1885. Should a tolerance that's larger than its tone be refused, or get a warning?
2. **With `--heading`, any input that's all on one line is copied as a success.** `printf '884,1507,500\n'`, a row saved in place of a column, is printed back unsnapped, and so was a small gzipped scan. This widens cases 1 and 3 below: refusing a CR or asking for a letter wouldn't catch both. The ticket wants 0 for a scan with only a heading, but should it get a warning?
3. **Without /dev/stdin, a partly read scan that's cut short passes for a whole one.** With that name's lookup made to fail, `{ read h; tonesnap snap -t 10; } < scan` gave 4,298 verdicts for 1,999,999 readings when the scan was emptied during the run. With /dev/stdin it exits with 2. Does the tool have to run where there's none, as in a bare chroot?
4. **A tone that's left out is taken for its neighbor,** as README.md warns and its ticket accepts. With `--tones 38 -t 1.6%`, exact readings of 1500 and 1598 are printed as `1514` and `1622`. Should a run say how many of its snapped readings were exactly a tone that's left out?

## 2027-01-07, of 5169d10
**No bug found.**

### What was tried
- About 2,100 random scans against a separate model, by name, redirected, open for writing, piped and trickled, with and without `--heading`, by both methods, and with random lists, tone files and tolerances. They had odd lines, byte-order marks, CR LF, and lines that end near the edge of a buffer or a piece. `snap`, `ranges` and `compare`'s counts all matched.
- A terminal, sockets, non-blocking and named pipes, links, names that aren't UTF-8, and a writer or a reader that stalls for two minutes.
- A full disk, closed streams, signals, and odd or repeated options.
- A scan that's cut short, added to or written over during the run, or is the run's own output. Two scans joined, and `snap` piped into itself.
- A 4.8 GB file, 4.3 billion piped lines and a 240 MB heading. Counts and line numbers were right, and `--heading` took no longer on 50 million readings.

### For the owner to decide
Each of these follows README.md or NOTES.md, but could hurt a user. All exit with 0 and give no warning. The worst is first.

1. **With `--heading`, a scan whose lines end with CR alone isn't snapped at all.** `printf 'Tone\r884\r1507\r' | tonesnap snap --heading -t 10` prints its input back. Spreadsheets save "CSV (Macintosh)" that way, and the raw readings, pasted back, pass for snapped tones. Without the option it exits with 1. Should a heading with a CR inside it be refused?
2. **In a tone file whose lines end with CR alone, a comment hides every later tone.** With the file `1500 # military\r1514\r` and `-t 1%`, both 1507 and 1514 are printed as `1500`. With LF, both are `ambiguous`. Should such a file be refused?
3. **With `--heading`, a damaged first reading passes for a heading.** `printf '88.5\n884\n'` gives `88.5` and `885`. The ticket wanted a script to be able to tell a clean scan from a damaged one. Should a heading need a letter?
4. **A heading that's only a number is snapped.** With `--heading -t 10`, `printf '2019\n884\n'` gives `unmatched` and `885`, so a column that's named for its year loses its name. Should that be copied, or get a warning?
5. **A last line that's cut short is taken as whole.** A scan that was still being logged ended in `100` when it was opened, and in `1000\n` before the run was over. That line's verdict was `unmatched`. Likewise, a tone file that's cut from `1000 15` to `1000 1` is accepted. Should the half-written line of a file that has grown fail the run?
6. **Some edits during a run aren't noticed.** In a 10 MB scan, lines 2 and 1,800,001 were written over and a line was added. The output had the old verdict for the first and the new one for the second, so it matched neither version. An edit of the same length that put the file's time back was missed too. Is that acceptable?

### What's called proved
README.md now names three gaps, each of which was tried with a slip in a scratch copy.
- Cutting a large file's heading to 100 bytes still proved `Pieces.take_heading`'s claims. They don't say that the heading ends where its line does.
- Using all 51 tones when the tone file can't be read still proved `choose`'s claims, and no claim of `main` speaks of that read. With that slip, `main`'s proof did reach its search limit, but on the claim about writes.
- Always demanding `--tolerance` still proved `choose`'s claims. No claim says that a run with nothing wrong succeeds.
