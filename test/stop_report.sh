#!/bin/bash
# A signal ends a lone report at once, whatever it's waiting for.
. "$(dirname "$0")/helpers.sh"

start_server sh -c 'echo id; seq 200000'

start() { exec env --default-signal "$PROGRAM" report -s "$top/scan.sock" "$@" 2> err; }

# stops_at_once SCRIPT: that starts a report in a folder with a named pipe, `pipe`.
stops_at_once() {
  local signal checks=()
  for signal in 1 2 15; do
    (
      enter_new_folder
      mkfifo pipe
      eval "$1" &
      sleep 1
      began=$(now_ms) code=0
      kill -$signal $!
      wait $! 2> /dev/null || code=$?
      test $code = $((128 + signal)) -a $(($(now_ms) - began)) -lt 1000 -a ! -s err ||
        echo "signal $signal: $1" >> "$top/wrong"
    ) &
    checks+=($!)
  done
  wait "${checks[@]}"
}

: > wrong
stops_at_once 'start -o pipe'
stops_at_once 'exec 3<> pipe; start > pipe'
stops_at_once 'exec 3<> pipe; start -o pipe'
stops_at_once 'exec 3<> pipe; start -o /dev/stdout > pipe'
stops_at_once 'exec 3<> pipe; start -- cat > pipe'
stops_at_once 'start -o late -- sh -c "cat; mkfifo late"'
stops_at_once 'start -o result -- sleep 60'
diff /dev/null wrong

# A signal during a save leaves no hidden file, and the result is the old one or all of the new.
mkdir results
for delay in $(seq 0.26 0.005 0.36); do
  echo old > results/saved
  (start -o results/saved) &
  sleep "$delay"
  kill $! 2> /dev/null || true
  wait $! || true
  test "$(ls -A results)" = saved
  wc -l < results/saved | grep -qxE '1|200001'
done

# With no signal, it waits for as long as its reader takes.
mkfifo pipe
report -o pipe &
sleep 2
test "$(wc -l < pipe)" = 200001
wait $!

# A reader that leaves early ends it by SIGPIPE, with no message.
(start) | head -n 1 > out
test "${PIPESTATUS[0]}" = 141 -a ! -s err
has_lines out id

# Under nohup, SIGHUP doesn't end it.
stop_server
start_server sh -c 'echo id; echo 1; sleep 2; echo 2'
nohup "$PROGRAM" report -s scan.sock -- wc -l > out 2> err &
sleep 1
kill -HUP $!
wait $!
has_lines out 3
