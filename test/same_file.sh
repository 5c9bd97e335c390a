#!/bin/bash
# Runs batches whose names are real links to each other's files.
. "$(dirname "$0")/helpers.sh"

printf '#version 7\nid,grade\n1,A\n2,B\n3,A\n' > export.csv
start_server cat export.csv
write_plan x,id,, 'z,grade,,touch ran; cat' good,id,,

# run_after SET_UP: runs the batch, once that has been run in an empty results folder.
run_after() {
  rm -rf results away ran
  mkdir results away
  (cd results && eval "$1")
  code=0
  batch results --retries 1 > table 2> err || code=$?
}

clashes_after() {
  run_after "$1"
  test $code = 1 -a ! -e ran -a ! -s err -a -z "$(ls -A away)"
  test "$(grep -c '^[xz],failed,,,.*same file' table)" = 2
  test "$(tail -n 1 table)" = good,ok,3,7,
}

clashes_after 'echo old > x; ln -s x z'
has_lines results/x old
clashes_after 'ln -s x z'
test ! -e results/x
clashes_after 'ln -s ../away/f x; ln -s ../away/f z'
clashes_after 'ln -s ../missing/f x; ln -s ../missing/f z'
clashes_after 'ln -s ../away alias; ln -s alias/f x; ln -s "$PWD/../away/f" z'
clashes_after 'mkfifo x; ln -s ../results/x z'

for set_up in 'echo old > x; ln -s ../away/f z' 'echo old > x; ln x z' 'ln -s ../away/x z'; do
  run_after "$set_up"
  test $code = 0
  has_lines results/x 'id 1 2 3'
  has_lines results/z 'grade A B A'
done

# A link that leads nowhere fails as it would for a lone report.
for target in z ../missing/f; do
  run_after "ln -s $target z"
  if report -o results/z 2> err; then exit 1; fi
  grep -qF "$(sed 's/^sharescan: //; s/"/""/g' err)" table
  has_lines results/x 'id 1 2 3'
done

# The socket can't be reached through a link in the results folder.
run_after 'ln -s ../scan.sock socket'
if "$PROGRAM" batch -s results/socket -o results plan.csv > table 2> err; then exit 1; fi
grep -q "can't reach the server" err
