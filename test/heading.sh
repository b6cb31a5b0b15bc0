#!/bin/sh
# Runs scans that have a heading through the built program, $PROGRAM.
set -eu

snap() { "$PROGRAM" snap --heading -t 10 "$@"; }

# Checks the output for the file `scan` against `expected`, however the scan is given.
expect_output() {
  snap -m search scan > out
  cmp expected out
  STET_CORES=1 snap < scan > out
  cmp expected out
  snap <> scan > out
  cmp expected out
  cat scan | snap > out
  cmp expected out
}

awk 'BEGIN { srand(1); for (line = 0; line < 1000000; line++) print int(rand() * 3100) }' > readings
"$PROGRAM" snap -t 10 readings > verdicts

# This heading is in Latin-1, and isn't valid UTF-8.
{ printf '\357\273\277 Tonh\366he,\t2\t\r\n'; cat readings; } > scan
{ printf ' Tonh\366he,\t2\t\n'; cat verdicts; } > expected
expect_output
"$PROGRAM" compare --heading -t 10 scan > out
grep -qF 'lines: 1,000,000, ' out

# The heading counts toward the number of a line in a later piece.
echo tone >> scan
code=0
snap scan > out 2> err || code=$?
[ "$code" = 1 ]
grep -q 'line 1000002 .*(invalid lines: 1)' err

# A scan that has no heading after all loses no reading.
cp readings scan
cp verdicts expected
expect_output

# With CR endings, or in a row, the whole scan is one invalid line.
for separator in '\r' ,; do
  tr '\n' "$separator" < readings > scan
  code=0
  snap scan > out 2> err || code=$?
  [ "$code" = 1 ]
  echo invalid | cmp - out
done

# Only the last byte of these 50 MB shows that they're a heading.
{ head -c 50000000 /dev/zero | tr '\0' 0; printf x; } > scan
{ cat scan; echo; } > expected
expect_output
{ echo; cat readings; } >> scan
cat verdicts >> expected
expect_output

# The heading is answered before the next line is written, or this would wait until the timeout.
mkfifo questions answers
for first_line in tone 885; do
  timeout 20 "$PROGRAM" snap --heading -t 10 < questions > answers &
  {
    for line in "$first_line" 884; do
      echo "$line" >&3
      read -r answer <&4
      echo "$answer"
    done
  } 3> questions 4< answers > out
  wait $!
  printf '%s\n885\n' "$first_line" | cmp - out
done

# A heading that couldn't be written is lost output.
if [ -w /dev/full ]; then
  code=0
  echo tone | snap > /dev/full 2> err || code=$?
  [ "$code" = 3 ]
fi

# The scan is written over while its heading, which is all that it has, waits to be printed.
head -c 1000000 /dev/zero | tr '\0' h > scan
touch -t 200001010000 scan  # Or a quick change could come in the same tick of the disk's clock.
echo 0 > code
{ snap scan 2> err || echo $? > code; } | {
  head -c 1 > /dev/null
  echo 884 1<> scan
  cat > /dev/null
}
echo 2 | cmp - code
