#!/bin/bash
# Runs a batch of 1,500 five times, which takes every core for about a minute. Run it by hand, in an
# empty folder, with the built program's path in PROGRAM and a hard `ulimit -n` of 20,000.
. "$(dirname "$0")/../test/helpers.sh"
trap 'echo "failed at line $LINENO"; cut -d , -f 2- table | sort | uniq -c >&2' ERR

start_server sh -c 'echo id; sleep 5; seq 3'

write_plan "$(seq -f 'r%.0f,,,wc -l' 1500)"
for run in 1 2 3 4 5; do
  mkdir "results$run"
  batch "results$run" > table
  test "$(cat "results$run"/* | grep -cx 4)" = 1500
done
