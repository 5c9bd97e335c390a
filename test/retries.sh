#!/bin/bash
# Tries reports again, with real exports, shells, pipes and signals.
. "$(dirname "$0")/helpers.sh"

retried() { test "$(grep -c 'trying again' err)" = "$1"; }
last_error_has() { tail -n 1 err | grep -v 'trying again' | grep -q "$1"; }

# fresh MIDWAY OPTION...: starts a server in an empty folder. Its export runs MIDWAY after row 1.
fresh() {
  enter_new_folder
  mkdir results
  cat > export.sh <<END
echo >> passes
pass=\$(wc -l < passes)
printf '#version 7\nid,grade\n1,A\n'
$1
printf '2,B\n3,A\n'
END
  start_server "${@:2}" sh export.sh
}
small=:
flaky='test $pass -gt 2 || exit 1'

# exits CODE ACTION ARGUMENT...: keeps what a report prints in `out`, and a batch in `table`.
exits() {
  local output=out
  if [ "$2" = batch ]; then output=table; fi
  exits_with "$@" > $output 2> err
}

fresh "$flaky"
exits 0 report --retries 2
has_lines out 'id,grade 1,A 2,B 3,A'
retried 2
summary_has 'passes run: 3'

fresh "$flaky"
echo old > kept
exits 1 report --retries 1 -o kept
last_error_has 'code 1'
has_lines kept old
summary_has 'passes run: 2'

fresh 'test $pass -gt 1 || sleep 60' --stall 1s
exits 0 report --ordered --retries 1 -c id
has_lines out 'id 1 2 3'
grep -q 'stalled.*trying again' err

fresh "$small"
exits 0 report --retries 1 -- sh -c 'wc -l; [ -e tried ] || { touch tried; exit 3; }'
has_lines out 4

began=$(now_ms)
exits 1 report --retries 2 -- sh -c 'cat; echo x >> runs; exit 3'
test $(($(now_ms) - began)) -ge 2000 -a ! -s out
last_error_has 'code 3'
has_lines runs 'x x x'

# A command may fail in any way.
exits 1 report --retries 1 -- ./missing
missing="sharescan: the report's command couldn't be run: no such file or folder"
printf '%s\n' "$missing; trying again" "$missing" | diff - err
test ! -s out
exits 1 report --retries 1 -- sh -c 'kill -9 $$'
retried 1

fresh "$flaky" --gather 0s
write_plan x,id,, 'y,grade,,wc -l'
exits 0 batch results --retries 2
table_is x,ok,3,7, y,ok,3,7,
has_lines results/x 'id 1 2 3'
has_lines results/y 4
summary_has 'passes run: 3'

fresh "$small"
write_plan 'steady,id,,wc -l; echo x >> runs' \
  'shaky,grade,,grep -cx A; [ -e tried ] || { touch tried; exit 3; }' \
  typo,grde,, 'broken,id,,cat; exit 3'
exits 1 batch results --retries 1
table_is steady,ok,3,7, shaky,ok,3,7, 'typo,failed,,,the export has no column named grde' \
  "broken,failed,,,the report's command exited with code 3"
has_lines results/steady 4
has_lines results/shaky 2
has_lines runs x
retried 2
grep -q 'shaky.*trying again' err
grep -q 'broken.*trying again' err

write_plan quick,id,, 'broken,id,,cat; exit 3'
"$PROGRAM" batch -s scan.sock --retries 100 -o results plan.csv > table 2> err &
wait_for test -e results/quick
wait_for grep -q 'trying again' err
kill -TERM $!
if wait $! 2> /dev/null; then exit 1; fi
table_is quick,ok,3,7, broken,failed,,,interrupted
test ! -e results/broken

# Fifty commands that each fail at once still share one pass.
fresh "$small"
write_plan "$(for n in $(seq 50); do
  echo "r$n,id,,[ -e tried$n ] || { touch tried$n; exit 3; }; wc -l"
done)"
exits 0 batch results --retries 1
retried 50
table_is $(seq -f 'r%.0f,ok,3,7,' 50)
for n in $(seq 50); do has_lines "results/r$n" 4; done
for line in 'reports supplied: 50' 'passes run: 1' 'passes saved: 49'; do summary_has "$line"; done

# A pipe stays open between tries, and only gets the last one's result.
fresh "$flaky"
mkfifo results/pipe
write_plan pipe,id,,
exits 0 batch results --retries 2 &
has_lines results/pipe 'id 1 2 3'
wait $!

# Each pass has a million rows of its own, and the first fails. Commands quit before, during and
# after the second, and still get just the rows that the others got.
fresh 'seq -f "%.0f,$pass" 1000000; test $pass -gt 1 || exit 1'
cat > quit.sh <<'END'
echo >> "runs.$1"
if test "$(wc -l < "runs.$1")" -gt 3; then exec cksum; fi
head -c "$1"
exit 3
END
write_plan all,,, 'quit0,,,sh quit.sh 0' 'quit1,,,sh quit.sh 100000' 'quit2,,,sh quit.sh 4000000' \
  'quit3,,,sh quit.sh 99000000'
exits 0 batch results --retries 3
table_is {all,quit0,quit1,quit2,quit3},ok,1000003,7,
for n in 0 1 2 3; do cksum < results/all | cmp - "results/quit$n"; done
summary_has 'passes run: 2'

# A late batch's second pass changes and then fails, while a command is too slow to hear of either.
fresh "$small"
cat > export.sh <<'END'
echo >> passes
case $(wc -l < passes) in
  1) printf '#version 7\nid\n1\n'; until test -e began; do sleep 0.05; done; seq 2 200000 ;;
  2) printf '#version 8\nid\n'; exit 1 ;;
  *) printf '#version 8\nid\n'; seq 200000 ;;
esac
END
report > /dev/null &
wait_for summary_has 'rows exported: 1'
write_plan plain,,, 'locked,,,[ -e tried ] || { touch tried; sleep 5; exit 3; }; wc -l'
exits 0 batch results --retries 1 &
wait_for summary_has 'reports reading: 3'
touch began
wait $!
table_is plain,ok,200000,8, locked,ok,200000,8,
has_lines results/locked 200001
retried 2
grep -q 'plain.*trying again' err
grep -q 'locked.*trying again' err
summary_has 'passes run: 3'
