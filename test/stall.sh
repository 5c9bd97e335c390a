#!/bin/bash
# Hangs real exports, and runs others that are only slow.
. "$(dirname "$0")/helpers.sh"

# stalls ARGUMENT...: runs a report, which has to fail for a stall and print no result.
stalls() {
  local code=0 printed
  printed=$(report "$@" 2>&1) || code=$?
  test $code = 1
  test "$printed" = 'sharescan: the export stalled: it printed nothing for 2s'
}

start_server --stall 2s sh export.sh

# The first run hangs. When it's stopped, it prints another row and exits with 0.
cat > export.sh <<'END'
printf 'id\n1\n'
if test -e ran; then echo 2; exit; fi
touch ran
trap 'echo 2; exit 0' TERM
sleep 60 &
wait
END
echo earlier > old.csv
stalls -o old.csv &
wait_for summary_has 'rows exported: 1'
test "$(report --ordered)" = $'id\n1\n2'
wait $!
test "$(cat old.csv)" = earlier
for line in 'reports supplied: 1' 'reports dropped: 1' 'passes run: 2'; do summary_has "$line"; done

# Standard error doesn't count as printing.
echo 'echo $$ > export.pid; while sleep 0.2; do echo trying >&2; done' > export.sh
stalls &
stalls --ordered
wait $!
wait_for is_gone export.pid

# Closing its output doesn't count as exiting.
echo 'echo id; exec sleep 60 >&-' > export.sh
stalls

# An export that keeps printing may take longer, and so may a report, even if the server is
# suspended.
echo 'echo id; for row in 1 2 3 4 5; do sleep 1; echo $row; done' > export.sh
report -- sh -c 'sleep 8; wc -l' > count &
slow=$!
report --ordered > rows &
wait_for summary_has 'reports reading: [12]'
kill -STOP $server
sleep 2.5
kill -CONT $server
wait $!
wait $slow
{ echo id; seq 5; } | cmp - rows
test "$(cat count)" = 6

stop_server
