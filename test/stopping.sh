#!/bin/bash
# A stopped batch lets its commands clean up, and ends. slow/stop_batch.sh does this at full size.
. "$(dirname "$0")/stop_helpers.sh"

stop_batches 20 10

# The machine is so slow that a command is still cleaning up 7 s after the batch's signal.
start batch 1 "trap 'touch trapped; sleep 1; touch done/N; exit 1' TERM; touch up/N; $pipeline"
report_process=$(pgrep -P $running)
keeper=$(pgrep -P "$report_process")
command=$(pgrep -P "$(pgrep -P "$keeper")")
kill $running
wait_for test -e work/trapped
kill -STOP "$keeper" "-$command"
sleep 7
kill -CONT "$keeper" "-$command" || true
ends_by TERM 1

# stop_stuck SECONDS ROW...: a batch has to end that soon, once it has saved `plain`.
stop_stuck() {
  rm -f results/plain
  write_plan "${@:2}" plain,,,
  "$PROGRAM" batch -s scan.sock -o results --retries 1 plan.csv > table 2> err &
  local running=$! began
  wait_for test -e results/plain
  sleep 1
  began=$(now_ms)
  kill $running
  exits_with 143 wait $running 2> /dev/null
  test $(($(now_ms) - began)) -lt $(($1 * 1000))
}

# A report that's stuck on its output isn't waited for, before or after it runs a command.
start_server sh -c 'echo id; seq 200000'
mkdir results
mkfifo results/{pipe,before,after}
stop_stuck 5 pipe,,,
table_is pipe,failed,,,interrupted plain,ok,200000,,

exec 3<> results/after
stop_stuck 5 before,,,cat after,,,cat
test "$(grep -c ',failed,,,interrupted$' table)" = 2

# Nor does a batch wait for ever to print its table.
rm table
mkfifo table
exec 4<> table
timeout 1 cat /dev/zero > table || true
stop_stuck 8 'slow,,,sleep 60'
grep -q 'the grace period after a signal ran out' err
