#!/bin/sh
# Tests the output and exit codes of the built program, $PROGRAM. It runs in an empty folder.
set -eu

# Runs a command, saves what it prints in the files out and err, and checks its exit code.
expect_exit() {
  expected_code=$1
  shift
  code=0
  "$@" > out 2> err || code=$?
  if [ "$code" != "$expected_code" ]; then
    echo "$*: expected exit code $expected_code, but got $code: $(cat err)"
    exit 1
  fi
}

expect_text() {
  grep -qF -- "$2" "$1" || { echo "expected '$2' in $1, but got: $(cat "$1")"; exit 1; }
}

printf '884\n1507\n500\n3001\n' > scan
printf '885\nambiguous\nunmatched\nout-of-range\n' > expected
expect_exit 0 "$PROGRAM" snap -t 10 scan
diff expected out

# A pipe may deliver a line, or a byte-order mark, in pieces.
{
  for piece in '\357' '\273\2778' '84\n15' '07\r' '\n500\n' '3001'; do
    printf "$piece"
    sleep 0.1
  done
} | expect_exit 0 "$PROGRAM" snap -t 10
diff expected out

# Each line is answered before the next is written, or this would wait until the timeout.
mkfifo questions answers
for cores in 1 4; do
  for operand in - questions; do
    STET_CORES=$cores timeout 20 "$PROGRAM" snap -t 10 "$operand" < questions > answers &
    {
      for reading in 884 1507 500 3001; do
        echo "$reading" >&3
        read -r verdict <&4
        echo "$verdict"
      done
    } 3> questions 4< answers > out
    wait $!
    diff expected out
  done
done

expect_exit 2 "$PROGRAM" snap -t 10 missing
expect_text err 'no such file or folder'

expect_exit 2 "$PROGRAM" snap -t 10 .

# A tone file may be anywhere, and may be a pipe, but not a folder.
echo '885 1%' > club
ln -s club link
for tones in "$PWD/club" link /dev/stdin; do
  cat club | expect_exit 0 "$PROGRAM" ranges --tones "$tones"
  echo '885: 877-893' | diff - out
done

expect_exit 2 "$PROGRAM" snap -t 10 --tones . scan

# Standard input that can't be read isn't an empty scan.
expect_exit 2 sh -c '"$PROGRAM" snap -t 10 0> write_only'

if [ -w /dev/full ]; then
  expect_exit 3 sh -c '"$PROGRAM" snap -t 10 scan > /dev/full'
  expect_text err 'the output is incomplete'
  expect_exit 3 sh -c '"$PROGRAM" compare -t 10 scan > /dev/full'
  expect_exit 3 sh -c '"$PROGRAM" ranges -t 10 > /dev/full'
fi

expect_exit 0 "$PROGRAM" --help
expect_text out usage
