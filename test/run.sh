#!/bin/sh
# Tests the built program, $PROGRAM, with real processes and signals. It runs in an empty folder.
set -eu

"$PROGRAM" serve -s scan.sock true > served &
server=$!
trap 'kill $server 2> /dev/null || true' EXIT
for _ in $(seq 100); do "$PROGRAM" summary -s scan.sock > summary 2> /dev/null && break; sleep 0.1; done
grep -qx 'passes run: 0' summary

kill -TERM $server
wait $server
cmp summary served
