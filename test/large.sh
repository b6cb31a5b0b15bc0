#!/bin/sh
# Runs five million readings through the built program, $PROGRAM, and checks every verdict.
set -eu

# The expected verdicts come from marking the readings around each tone.
awk -v tolerance=10 'BEGIN {
  count = split("670 693 719 744 770 797 825 854 885 915 948 974 1000 1035 1072 1109 1148 1188 " \
    "1230 1273 1318 1365 1413 1462 1500 1514 1567 1598 1622 1655 1679 1713 1738 1773 1799 1835 " \
    "1862 1899 1928 1966 1995 2035 2065 2107 2181 2257 2291 2336 2418 2503 2541", tones)
  for (reading = 0; reading < 3100; reading++)
    verdict[reading] = reading > 3000 ? "out-of-range" : "unmatched"
  for (i = 1; i <= count; i++)
    for (reading = tones[i] - tolerance; reading <= tones[i] + tolerance; reading++)
      verdict[reading] = verdict[reading] == "unmatched" ? tones[i] : "ambiguous"

  srand(1)
  for (line = 0; line < 5000000; line++) {
    reading = int(rand() * 3100)
    print reading (line % 7 == 0 ? "\r" : "") > "scan"
    print verdict[reading] > "expected"
  }
}'

for method in table search; do
  "$PROGRAM" snap -t 10 -m "$method" scan > out
  cmp expected out
done

# Tones with their own tolerances take other vector code. These runs were worked out by hand.
printf '1000 100\n1035 5\n1072 20\n1109 0\n2541 20%%\n' > club
awk '{
  r = $1 + 0
  if (r > 3000) print "out-of-range"
  else if (r >= 2033) print 2541
  else if (r == 1109) print 1109
  else if (r >= 1030 && r <= 1040 || r >= 1052 && r <= 1092) print "ambiguous"
  else print (r >= 900 && r <= 1100 ? 1000 : "unmatched")
}' scan > expected_for_club
for method in table search; do
  "$PROGRAM" snap --tones club -m "$method" scan > out
  cmp expected_for_club out
done

# The order mustn't depend on how many cores share the work, or on how the scan arrives.
for cores in 1 2 8; do
  STET_CORES=$cores "$PROGRAM" snap -t 10 < scan > out
  cmp expected out
  cat scan | STET_CORES=$cores "$PROGRAM" snap -t 10 > out
  cmp expected out
done

# A reader that leaves early stops all the cores.
{ "$PROGRAM" snap -t 10 scan || echo $? > code; } | head -n 1 > out
echo 141 | cmp - code

# Which method wins depends on the machine, so this only checks that both were really timed.
expect_times() {
  grep -qF "lines: $1, readings in range: " out
  for method in table search; do
    awk -v method="$method" '$1 == method && $2 > 0 { found = 1 } END { exit !found }' out
  done
}

"$PROGRAM" compare -t 10 scan > out
expect_times 5,000,000
"$PROGRAM" compare --tones club scan > out
expect_times 5,000,000
cat scan | "$PROGRAM" compare -t 10 > out
expect_times 5,000,000
head -n 100000 scan | "$PROGRAM" compare -t 10 > out
expect_times 100,000

# A line of 50 MB is still one reading.
{ head -c 50000000 /dev/zero | tr '\0' 0; printf '884\n670\n'; } > long
cat long | "$PROGRAM" snap -t 10 > out
printf '885\n670\n' | cmp - out
"$PROGRAM" snap -t 10 long > out
printf '885\n670\n' | cmp - out
