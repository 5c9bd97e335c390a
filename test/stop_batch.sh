#!/bin/bash
# A batch that's stopped or killed ends, keeps what it had saved, and leaves no report running.
. "$(dirname "$0")/helpers.sh"

printf '#version 7\nid\n1\n2\n3\n' > export.csv
start_server --gather 0s cat export.csv
mkdir results
mkfifo results/pipe

# start_unfinished ROW...: starts a batch, in a group of its own, and waits until `quick` is saved.
start_unfinished() {
  rm -f results/quick command.pid
  echo old > results/stuck
  write_plan quick,id,, 'stuck,id,,cat; echo $$ > command.pid; exec sleep 60' "$@"
  set -m
  env --default-signal "$PROGRAM" batch -s scan.sock -o results plan.csv > table &
  running=$!
  set +m
  wait_for test -e results/quick -a -s command.pid
}

# ends_with CODE: the batch has to exit so, and leave the earlier result of `stuck`.
ends_with() {
  exits_with "$1" wait $running 2> /dev/null
  has_lines results/stuck old
}

# A signal may come to the batch alone, or to its whole group, as Ctrl-C does.
for signal in 1 2 15; do
  for target in '' -; do
    start_unfinished
    kill -$signal "$target$running"
    ends_with $((128 + signal))
    is_gone command.pid
    table_is quick,ok,3,7, stuck,failed,,,interrupted
  done
done

# The table still comes if a command ignores the signal, and a report is stuck on a pipe.
start_unfinished pipe,id,, "deaf,id,,trap '' TERM; sleep 60"
kill -TERM $running
ends_with 143
table_is quick,ok,3,7, {stuck,pipe,deaf},failed,,,interrupted

# A batch that's killed takes its reports and their commands with it.
start_unfinished pipe,id,,
kill -KILL $running
ends_with 137
wait_for is_gone command.pid
group_is_gone() { ! kill -0 -$running 2> /dev/null; }
wait_for group_is_gone

# stop_stuck SECONDS ROW...: a batch has to end that soon, once it has saved `plain`.
stop_stuck() {
  rm -f results/plain
  write_plan "${@:2}" plain,,,
  "$PROGRAM" batch -s scan.sock -o results --retries 1 plan.csv > table 2> err &
  local running=$! began
  wait_for test -e results/plain
  sleep 1
  began=$(now_ms)
  kill $running
  exits_with 143 wait $running 2> /dev/null
  test $(($(now_ms) - began)) -lt $(($1 * 1000))
}

# A report that's stuck on its output isn't waited for, before or after it runs a command.
{ echo id; seq 200000; } > export.csv
mkfifo results/{before,after}
stop_stuck 5 pipe,,,
table_is pipe,failed,,,interrupted plain,ok,200000,,

exec 3<> results/after
stop_stuck 5 before,,,cat after,,,cat
test "$(grep -c ',failed,,,interrupted$' table)" = 2

# Nor does a batch wait for ever to print its table.
rm table
mkfifo table
exec 4<> table
timeout 1 cat /dev/zero > table || true
stop_stuck 8 'slow,,,sleep 60'
grep -q 'the grace period after a signal ran out' err
