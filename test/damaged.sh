#!/bin/sh
# Runs a damaged scan through the built program, $PROGRAM. Unlike the other tests, this gives odd
# lines to the processor's real vector instructions.
set -eu

# Each kind of line is written with its verdict at a tolerance of 1. The first 100,000 are usual, so
# the first invalid line is in a later piece. After that, odd ones are rare and common by turns.
awk 'BEGIN {
  usual = split("884=885|670=670|1514=1514|2540=2541|500=unmatched|3001=out-of-range", kinds, "|")
  odd = split(" 885=885|885\t=885|0000885=885|885\r\r=885|7=unmatched|67=unmatched|" \
    "10885=out-of-range|66421=out-of-range|=invalid|88.5=invalid|-885=invalid|8 85=invalid|" \
    "885\r885=invalid|1O35=invalid|88:=invalid|/885=invalid|885\v=invalid", more, "|")
  for (i = 1; i <= odd; i++) kinds[usual + i] = more[i]

  srand(1)
  for (line = 1; line <= 500000; line++) {
    is_odd = line > 100000 && rand() < (int(line / 1000) % 2 ? 0.5 : 0.01)
    split(kinds[is_odd ? usual + 1 + int(rand() * odd) : 1 + int(rand() * usual)], kind, "=")
    print kind[1] (rand() < 0.3 ? "\r" : "") > "scan"
    print kind[2] > "expected"
    if (kind[2] == "invalid" && invalid++ == 0) first = line
  }

  printf "tonesnap: line %d isn\047t a whole number of tenths of a hertz (invalid lines: %d)\n", \
    first, invalid > "expected_err"
}'

expect_verdicts() {
  code=0
  "$PROGRAM" snap -t 1 "$@" > out 2> err || code=$?
  cmp expected out
  diff expected_err err
  [ "$code" = 1 ]
}

for method in table search; do
  expect_verdicts -m "$method" scan
  cat scan | expect_verdicts -m "$method"
  expect_verdicts -m "$method" --tones 50 scan
done

# The scan is emptied once the first verdict is out. The pipe is too small for the run to have read
# far by then, so it has to fail, and what it did write has to be right.
yes 884 | head -n 5000000 > shrinking
{ "$PROGRAM" snap -t 1 shrinking 2> err || echo $? > code; } | {
  read -r first_verdict
  : > shrinking
  { echo "$first_verdict"; cat; } | uniq > out
}
echo 2 | cmp - code
echo 885 | cmp - out

# A longer scan is written over this one. Unlike cp, that never empties it, so no read is short.
yes 1514 | head -n 2000000 > replaced
yes 670 | head -n 3000000 > other
echo 0 > code
{ "$PROGRAM" snap -t 1 replaced 2> err || echo $? > code; } | {
  read -r first_verdict
  cat other 1<> replaced
  cat > /dev/null
}
echo 2 | cmp - code
grep -qF 'it has changed' err

# Once a script has read a heading, the rest of its file can only be read in order, like a pipe.
snap_after_heading() {
  read -r heading
  "$PROGRAM" snap -t 1
}

{ echo tone; yes 884 | head -n 2000000; } > headed
snap_after_heading < headed | uniq -c | awk '{ print $1, $2 }' > out
echo 2000000 885 | cmp - out

echo 0 > code
{ snap_after_heading < headed 2> err || echo $? > code; } | {
  read -r first_verdict
  : > headed
  { echo "$first_verdict"; cat; } | uniq > out
}
echo 2 | cmp - code
echo 885 | cmp - out

# It mustn't go on reading its own verdicts. If it does, the limit on a file's size stops it with 3.
{ echo tone; yes 884 | head -n 500000; } > headed
code=0
(ulimit -f 50000; snap_after_heading < headed >> headed 2> err) || code=$?
[ "$code" = 2 ]
