#!/bin/bash
# Launches more reports at once than the server has files for.
. "$(dirname "$0")/helpers.sh"

# launch_under LIMIT GATHER: returns once the server is listening, or has refused to start.
launch_under() {
  server_files=$1 launch_server --gather "$2" cat export.csv
  wait_for test -s log
}

# all_print COUNT RESULT ARGUMENT...: launches that many reports, which all have to succeed.
all_print() {
  local count=$1 result=$2 reports=() n
  shift 2
  for n in $(seq "$count"); do
    timeout 120 "$PROGRAM" report -s scan.sock "$@" > "result$n" &
    reports[n]=$!
  done
  for n in $(seq "$count"); do
    wait "${reports[n]}"
    test "$(cat "result$n")" = "$result"
  done
}

launch_under 40 1s
printf 'id,grade\n1,A\n2,B\n' > export.csv
all_print 50 "$(cat export.csv)"

{ echo id,pad; seq -f "%.0f,$(printf %093d 0 | tr 0 x)" 0 19999; } > export.csv
all_print 50 20001 -- sh -c 'sleep 2; wc -l'
stop_server

# try_limits FROM TO: under each limit, the server either refuses to start, or serves a crowd of
# slow reports, whose files are still open as later passes start. The range has to have both kinds.
try_limits() {
  local limit outcomes=
  for limit in $(seq "$1" "$2"); do
    launch_under "$limit" 0s
    if grep -q listening log; then
      all_print 6 20001 -- sh -c 'sleep 0.1; wc -l'
      stop_server
      outcomes+=$'served\n'
    else
      exits_with 1 wait $server
      grep -q 'limit on open files' log
      outcomes+=$'refused\n'
    fi
  done
  test "$(printf %s "$outcomes" | sort -u)" = $'refused\nserved'
}

try_limits 6 28

# The files that the server inherits count too.
for _ in $(seq 20); do exec {inherited}< /dev/null; done
try_limits 32 48
