#!/bin/bash
# Stops large batches, which takes every core for a few minutes. Run it by hand on an idle
# machine, in an empty folder, with the built program's path in PROGRAM and a hard `ulimit -n` of
# 20,000.
. "$(dirname "$0")/../test/cleanup_helpers.sh"
trap 'echo "failed at line $LINENO"; ls work/done | wc -l; sort err | uniq -c' ERR

settling=3
for _ in 1 2 3 4 5; do
  start_commands batch 1500 "$quick_trap"
  kill $running
  ends_by TERM 1500
done

stop_batches 500 200
test $deaf_ms -le 4000

# Ctrl-C goes to all its reports at once.
start_commands batch 1500 "$slow_trap"
kill -INT -$running
ends_by INT 1500

# All of these have to be killed, at about the same time.
start_commands batch 1500 "$deaf"
kill $running
ends_by TERM 0
