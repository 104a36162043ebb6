#!/bin/sh
# Runs the built program, $PROGRAM, on a log far larger than any contest's, and checks its score
# against awk's count of the log.
set -eu

# Prints lines of CALL BAND GRID, with many repeats. The arguments are a count and a seed.
contacts() {
  awk -v count="$1" -v seed="$2" 'BEGIN {
    srand(seed)
    split("50 144 432 1.2G", bands)
    for (n = 0; n < count; n++) {
      printf "K%dA %s FN%02d\n", rand() * 2000, bands[1 + int(rand() * 4)], rand() * 30
    }
  }'
}

expect_score() {
  expected=$(awk '
    !worked[$2, $3, $4, $5]++ { points++ }
    !grids[$3, $5]++ { mults++ }
    END { printf "Score %d (%d points x %d mults)", points * mults, points, mults }' "$1")
  printed=$(tail -n 1 out | tr -d ,)
  echo "$printed" | grep -qF "$expected" || { echo "expected $expected, but got $printed"; exit 1; }
}

# The running score, after moves that follow 200,000 earlier contacts.
contacts 200000 1 | awk '{ print "2027-01-16T19:00:00Z", $1, $2, "FN31", $3 }' > large.log
{ contacts 100 2; echo ":grid FN32"; contacts 100 3; } | "$PROGRAM" large.log > out
[ "$(wc -l < large.log)" -eq 200200 ]
expect_score large.log

echo 'k19?9a' | "$PROGRAM" large.log > out
grep -q '^  K1999A  *' out

# Two runs that enter the same contacts at once lose none, and score each only once.
{ echo ":grid FN31"; contacts 100 4; } > in
"$PROGRAM" shared.log < in > first &
other=$!
"$PROGRAM" shared.log < in > second
wait "$other"
[ "$(wc -l < shared.log)" -eq 200 ]
[ "$(cat first second | grep '^#' | grep -vc DUPE)" -eq "$(grep '^K' in | sort -u | wc -l)" ]
echo ":score" | "$PROGRAM" shared.log > out
expect_score shared.log

# Leaving out each band that repeats changes no receipt, no line of the log and nothing that's
# handed in, apart from the times.
{ printf ':contest K2ROV/R JAN\n:grid FN33\n'; contacts 400 5; } > full
awk 'NR > 2 && $2 == band { print $1, $3; next } { band = $2; print }' full > short
[ "$(grep -c '^K[^ ]* FN' short)" -gt 50 ]
for form in full short; do
  cp large.log "$form.log"
  "$PROGRAM" "$form.log" < "$form" > "$form.out"
  cut -d ' ' -f 2- "$form.log" >> "$form.out"
  "$PROGRAM" --cabrillo "$form.log" > file
  cut -d ' ' -f 1-3,6- file >> "$form.out"
done
cmp full.out short.out
