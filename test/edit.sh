#!/bin/sh
# Corrects one character of a call while the built program, $PROGRAM, is running. The log keeps its
# size and its inode, so only the real disk's times can show that it has changed. Then moves the
# log away, and empties one that has many of the run's contacts.
set -eu

# Waits up to 30 s for the program to print this text.
await() {
  for _ in $(seq 300); do
    if grep -qF "$1" out; then return; fi
    sleep 0.1
  done
  echo "expected $1, but got:"
  cat out
  exit 1
}

mkfifo keys
: > out
"$PROGRAM" contest.log < keys > out &
logger=$!
exec 3> keys

printf ':grid FN31\nK1ABC 144 FN42\nK1ABD 144 FN42\n' >&3
await '#2 K1ABD 144 FN42 from FN31: ok. Score 2 ('

sleep 2  # Some disks keep times only this finely.
printf D | dd of=contest.log bs=1 seek=25 conv=notrunc 2> /dev/null
[ "$(grep -c ' K1ABD ' contest.log)" -eq 2 ]

echo ':score' >&3
await '2 contacts in the log. Score 1 ('
echo 'K1ABC 144 FN42' >&3
await '#3 K1ABC 144 FN42 from FN31: ok. Score 2 ('

exec 3>&-
wait "$logger"

: > out
"$PROGRAM" contest.log < keys > out 2>&1 &
logger=$!
exec 3> keys
await 'You are in FN31.'

mv contest.log moved.log
echo 'K1ABC 144 FN42' >&3
exec 3>&-
wait "$logger" && status=0 || status=$?
[ "$status" -eq 2 ]
grep -q missing out
[ ! -e contest.log ]
[ "$(wc -l < moved.log)" -eq 3 ]

# Each contact that has gone is reported whole, however many there are and however long its call is.
: > out
"$PROGRAM" emptied.log < keys > out 2> errors &
logger=$!
exec 3> keys
awk 'BEGIN { print ":grid FN31"; for (n = 0; n < 1000; n++) print "K" n % 7 "A 144 FN42" }' >&3
printf 'K%02000dA 144 FN42\n' 1 >&3
await '#1001 '

sed 's/^/rover: gone from the log: /' emptied.log > expected
: > emptied.log
exec 3>&-
wait "$logger"
cmp errors expected
[ ! -s emptied.log ]
