#!/bin/sh
# Has the built program, $PROGRAM, hand in a log far larger than any contest's, and checks the file
# against sort and awk.
set -eu

# The contacts are out of order, with many ties and repeats, and the contest is often changed.
awk 'BEGIN {
  srand(1)
  split("20M 4M 50 144 222 432 902 1.2G 10G LIGHT", bands)
  split("CW PH FM DG", modes)
  for (n = 0; n < 200000; n++) {
    if (n % 50 == 49) print "2027-01-16T19:00:00Z :mode", modes[1 + int(rand() * 4)]
    if (n % 50 == 7) print "2027-01-16T19:00:00Z W2XYZ 144 FN31 FN20 #unfinished"
    if (n % 50 == 0) print "2027-01-16T19:00:00Z :contest W1AW JUN"
    printf "2027-01-16T%02d:%02d:%02dZ K%dA %s EM%02d FN%02d\n", rand() * 24, rand() * 60, rand() * 60,
      rand() * 500, bands[1 + int(rand() * 10)], rand() * 5, rand() * 30
  }
}' > large.log
echo ":contest K2ROV/R JAN" | "$PROGRAM" large.log > out
chmod a-w large.log
"$PROGRAM" --cabrillo large.log > file 2> errors

awk '/#unfinished/ { print "rover: line " NR " is marked #unfinished, and isn\047t handed in" }' large.log |
  cmp - errors

awk 'BEGIN { mode = "PH" }
  $2 == ":mode" { mode = $3 }
  $2 !~ /^:/ && NF == 5 && $3 != "20M" && $3 != "4M" {
    print $1, "QSO:", $3, mode, substr($1, 1, 10), substr($1, 12, 2) substr($1, 15, 2), "K2ROV/R", $4, $2, $5
  }' large.log | LC_ALL=C sort -s -k 1,1 | cut -d ' ' -f 2- > expected
grep '^QSO:' file | cmp - expected

score=$(awk '$1 == "QSO:" {
    if (!worked[$2, $7, $8, $9]++) {
      points += $2 ~ /^(50|144)$/ ? 1 : $2 ~ /^(222|432)$/ ? 2 : $2 ~ /^(902|1.2G)$/ ? 4 : 8
    }
    if (!received[$2, $9]++) mults++
    if (!sent[$7]++) mults++
  }
  END { printf "%d", points * mults }' file)
grep -qx "CLAIMED-SCORE: $score" file
tail -n 1 out | tr -d , | grep -qF "Score $score ("

# Output that's lost is exit code 2, whether the disk is full or the reader has left.
if [ -w /dev/full ]; then
  "$PROGRAM" --cabrillo large.log > /dev/full 2> errors && status=0 || status=$?
  [ "$status" -eq 2 ]
fi

{ "$PROGRAM" --cabrillo large.log 2> errors && echo 0 > status || echo $? > status; } | head -n 1 > out
[ "$(cat status)" -eq 2 ]

"$PROGRAM" --cabrillo none.log > out 2> errors && status=0 || status=$?
[ "$status" -eq 2 ]
[ ! -s out ]
[ ! -e none.log ]
