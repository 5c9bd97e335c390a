#!/bin/bash
# Runs two dozen reports at once over a million rows. One is slow, one suspended and one late.
. "$(dirname "$0")/helpers.sh"

{
  echo id,course,note
  seq 1000000 | awk '{ print $1 ",C" $1 % 997 ",\"a note, for row " $1 "\"" }'
} > courses.csv

cat > export.sh <<'END'
head -n 1 courses.csv
until test -e start; do sleep 0.05; done
sed -n '2,400001p' courses.csv
until test -e go-on; do sleep 0.05; done
sed -n '400002,$p' courses.csv
END

mkdir spill
TMPDIR=$PWD/spill start_server sh export.sh

quick=()
for n in $(seq 21); do
  "$PROGRAM" report -s scan.sock --ordered -c id,course -o "sum$n" -- cksum &
  quick+=($!)
done
"$PROGRAM" report -s scan.sock -o slow.csv -- sh -c 'until test -e wake; do sleep 0.05; done; cat' &
slow=$!
"$PROGRAM" report -s scan.sock -o suspended.csv &
suspended=$!
wait_for summary_has 'reports reading: 23'
kill -STOP $suspended

touch start
wait_for summary_has 'rows exported: 400000'
"$PROGRAM" report -s scan.sock -c id -o late.csv &
late=$!
wait_for summary_has 'reports reading: 24'
touch go-on

# The others finish while those two have read almost nothing.
for pid in "${quick[@]}" $late; do wait "$pid"; done
cut -d, -f1,2 courses.csv | cksum > expected
for n in $(seq 21); do cmp expected "sum$n"; done
{ echo id; seq 400001 1000000; seq 400000; } | cmp - late.csv

touch wake
kill -CONT $suspended
wait $slow
wait $suspended
cmp courses.csv slow.csv
cmp courses.csv suspended.csv
summary_has 'passes saved: 22'
test -z "$(ls -A spill)"

# If a slow report's rows can't be kept, it fails, and the server carries on.
rmdir spill
rm start
"$PROGRAM" report -s scan.sock -o lost.csv 2> err &
lost=$!
wait_for summary_has 'reports reading: 1'
kill -STOP $lost
touch start
wait_for grep -q 'dropped a slow report' log
kill -CONT $lost
if wait $lost; then exit 1; fi
grep -q incomplete err
test ! -e lost.csv
stop_server
