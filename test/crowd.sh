#!/bin/bash
# Launches more reports at once than the server has files for.
set -Eeu
trap 'echo "failed at line $LINENO"; cat log' ERR

. "$(dirname "$0")/helpers.sh"

# start_server LIMIT GATHER
start_server() {
  : > log
  (ulimit -n "$1" && exec "$PROGRAM" serve -s scan.sock --gather "$2" cat export.csv) \
    > /dev/null 2> log &
  server=$!
  wait_for test -s log
}

# all_print COUNT RESULT ARGUMENT...: launches that many reports, which all have to succeed.
all_print() {
  local count=$1 result=$2 reports=() n
  shift 2
  for n in $(seq "$count"); do
    timeout 120 "$PROGRAM" report -s scan.sock "$@" > "result$n" &
    reports[n]=$!
  done
  for n in $(seq "$count"); do
    wait "${reports[n]}"
    test "$(cat "result$n")" = "$result"
  done
}

stop_server() {
  kill -TERM $server
  wait $server
}

trap 'kill $(jobs -p) 2> /dev/null || true' EXIT

start_server 40 1s
printf 'id,grade\n1,A\n2,B\n' > export.csv
all_print 50 "$(cat export.csv)"

{ echo id,pad; seq -f "%.0f,$(printf %093d 0 | tr 0 x)" 0 19999; } > export.csv
all_print 50 20001 -- sh -c 'sleep 2; wc -l'
stop_server

# try_limits FROM TO: under each limit, the server either refuses to start, or serves a crowd of
# slow reports, whose files are still open as later passes start. The range has to have both kinds.
try_limits() {
  local limit code outcomes=
  for limit in $(seq "$1" "$2"); do
    start_server "$limit" 0s
    if grep -q listening log; then
      all_print 6 20001 -- sh -c 'sleep 0.1; wc -l'
      stop_server
      outcomes+=$'served\n'
    else
      code=0
      wait $server || code=$?
      test $code = 1
      grep -q 'limit on open files' log
      outcomes+=$'refused\n'
    fi
  done
  test "$(printf %s "$outcomes" | sort -u)" = $'refused\nserved'
}

try_limits 6 28

# The files that the server inherits count too.
for _ in $(seq 20); do exec {inherited}< /dev/null; done
try_limits 32 48
