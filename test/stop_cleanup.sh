#!/bin/bash
# Short of SIGKILL, nothing may cost a stopped command its SIGTERM or its time to clean up.
# slow/large_stop.sh does this with batches of full size.
. "$(dirname "$0")/cleanup_helpers.sh"

stop_batches 20 10

# The machine is so slow that a command is still cleaning up 7 s after the batch's signal.
start_commands batch 1 \
  "trap 'touch trapped; sleep 1; touch done/N; exit 1' TERM; touch up/N; $pipeline"
report_process=$(pgrep -P $running)
helper=$(pgrep -P "$report_process")
command=$(pgrep -P "$(pgrep -P "$helper")")
kill $running
wait_for test -e work/trapped
kill -STOP "$helper" "-$command"
sleep 7
kill -CONT "$helper" "-$command" || true
ends_by TERM 1

# A second Ctrl-C doesn't cut the cleanup short.
settling=1 start_commands batch 1 \
  "trap 'sleep 1; touch done/N; exit 1' TERM; touch up/N; cat | wc -l > seen/N"
kill -INT $running
sleep 0.5
kill -INT $running
ends_by INT 1

: > wrong

# repeated ACTION TARGET FIRST SECOND: the target is empty for the process, or - for its group.
repeated() {
  start_commands "$1" 1 "$slow_trap"
  kill "-$3" "$2$running"
  sleep 0.5
  kill "-$4" "$2$running"
  ends_by "$3" 1
}

# ignoring ACTION IGNORED SIGNAL: it goes on ignoring the one, and is stopped by the other.
ignoring() {
  echo "${slow_trap//\/N//1}" > command.sh  # It would inherit that, and so couldn't set its trap.
  start_commands "$1" 1 'exec env --default-signal sh ../command.sh' env "--ignore-signal=$2"
  kill "-$2" "-$running"
  sleep 2
  has_files done 0
  kill "-$3" $running
  ends_by "$3" 1
}

for action in report batch; do
  for target in '' -; do
    for pair in 'INT INT' 'TERM INT' 'TERM TERM' 'HUP HUP'; do
      try repeated $action "$target" $pair
    done
  done
  for pair in 'TERM INT' 'INT TERM' 'HUP INT'; do try ignoring $action $pair; done
done
wait

one_processor="taskset -c $(sed -n 's/^Cpus_allowed_list:\s*\([0-9]*\).*/\1/p' /proc/self/status)"

# Each of these needs 1 s of the processor that they share, and then one never ends by itself.
crowded() {
  local work="(ulimit -t 1; while :; do :; done); touch done/N; test -e done/4 || exit 1"
  start_commands batch 4 "trap '$work; while :; do :; done' TERM; touch up/N; $pipeline" \
    $one_processor
  kill $running
  ends_by TERM 4
}

try crowded
wait

diff /dev/null wrong
