#!/bin/sh
# Changes a scan while the built program, $PROGRAM, is reading it. However the scan is given, the
# run has to answer the lines that it had at the start, or fail.
set -eu

export STET_CORES=2  # More cores could read the whole scan ahead of the change.

# Every reading is a standard tone, so at a tolerance of 0 the verdicts are the scan itself.
random_scan() {
  awk -v seed="$1" -v lines="$2" 'BEGIN {
    count = split("670 885 1514 2541", tones)
    srand(seed)
    for (line = 0; line < lines; line++) print tones[1 + int(rand() * count)]
  }'
}

random_scan 1 600000 > original
random_scan 2 700000 > longer

snap() { "$PROGRAM" snap -t 0 "$@"; }

by_name() { snap scan; }
by_link() { ln -sf scan link; snap link; }
redirected() { snap < scan; }
open_for_writing() { snap <> scan; }
after_first_line() { { read -r first; echo "$first"; snap; } < scan; }

nothing() { :; }
rename_over() { cp longer new; mv new scan; }
remove() { rm scan; }
append() { cat longer >> scan; }
empty() { : > scan; }
cut_short() { head -n 500000 original > scan; }
copy_over() { cp longer scan; }
overwrite() { tr 8 9 < original 1<> scan; }

for way in by_name by_link redirected open_for_writing after_first_line; do
  for change in nothing rename_over remove append empty cut_short copy_over overwrite; do
    cp original scan
    touch -t 200001010000 scan  # Or a quick change could come in the same tick of the disk's clock.
    echo 0 > code

    # The second line is a verdict in every case, so the program has opened the scan by then.
    { $way 2> err || echo $? > code; } | {
      read -r one
      read -r two
      $change
      printf '%s\n' "$one" "$two"
      cat
    } > out

    # Only a file that the program can read from its start may grow.
    case $way:$change in
      *:nothing | *:rename_over | *:remove) expected=0 ;;
      by_*:append | redirected:append) expected=0 ;;
      *) expected=2 ;;
    esac

    if [ "$(cat code)" != $expected ]; then
      echo "$way, $change: expected exit code $expected, but got $(cat code): $(cat err)"
      exit 1
    fi

    if [ $expected = 0 ]; then cmp original out; else grep -qF 'it has changed' err; fi
  done
done

# A half-written reading is finished while the first verdicts wait to be printed. The shorter scan
# is less than a piece, and may have been read to its end by then. Its lines are short so that its
# verdicts can't all fit in the pipe, which the program enlarges.
for way in by_name redirected open_for_writing after_first_line; do
  for lines in 95000 1000000; do
    { yes 7 | head -n $lines; printf 100; } > scan
    echo 0 > code
    { $way 2> err || echo $? > code; } | {
      read -r one
      read -r two
      sleep 0.1
      echo 0 >> scan
      cat
    } > out

    if [ "$(cat code)" != 2 ] || ! grep -qF 'it has changed' err; then
      echo "$way, $lines lines and a half: got exit code $(cat code): $(cat err)"
      exit 1
    fi
  done
done
