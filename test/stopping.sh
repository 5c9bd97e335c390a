#!/bin/bash
# A stopped batch lets its commands clean up, and ends. slow/stop_batch.sh does this at full size.
set -Eeu
trap 'echo "failed at line $LINENO"; cat table err' ERR

. "$(dirname "$0")/stop_helpers.sh"

stop_batches 20 10

# The machine is so slow that a command is still cleaning up 7 s after the batch's signal.
start batch 1 "trap 'touch trapped; sleep 1; touch done/N; exit 1' TERM; touch up/N; $pipeline"
report_process=$(pgrep -P $running)
keeper=$(pgrep -P "$report_process")
command=$(pgrep -P "$(pgrep -P "$keeper")")
kill $running
wait_for test -e work/trapped
kill -STOP "$keeper" "-$command"
sleep 7
kill -CONT "$keeper" "-$command" || true
ends_by TERM 1

# stop_stuck SECONDS ROW...: a batch has to end that soon, once it has saved `plain`.
stop_stuck() {
  rm -f results/plain
  write_plan "${@:2}" plain,,,
  "$PROGRAM" batch -s big.sock -o results --retries 1 plan.csv > table 2> err &
  local running=$! began code=0
  wait_for test -e results/plain
  sleep 1
  began=$(now_ms)
  kill $running
  wait $running 2> /dev/null || code=$?
  test $code = 143 -a $(($(now_ms) - began)) -lt $(($1 * 1000))
}

# A report that's stuck on its output isn't waited for, before or after it runs a command.
"$PROGRAM" serve -s big.sock sh -c 'echo id; seq 200000' > /dev/null 2> log &
wait_for test -S big.sock
mkdir results
mkfifo results/{pipe,before,after}
stop_stuck 5 pipe,,,
printf '%s\n' name,status,rows,version,reason pipe,failed,,,interrupted plain,ok,200000,, |
  diff - table

exec 3<> results/after
stop_stuck 5 before,,,cat after,,,cat
test "$(grep -c ',failed,,,interrupted$' table)" = 2

# Nor does a batch wait for ever to print its table.
rm table
mkfifo table
exec 4<> table
trap 'echo "failed at line $LINENO"; cat err' ERR
timeout 1 cat /dev/zero > table || true
stop_stuck 8 'slow,,,sleep 60'
grep -q 'the grace period after a signal ran out' err
