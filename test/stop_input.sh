#!/bin/bash
# However a report is cut short, its command's input mustn't end while any of its processes lives.
. "$(dirname "$0")/helpers.sh"
ulimit -c 0

# try_ending ENDING: reads the command's pipe from outside, where nothing kills the reader.
try_ending() {
  rm -f export.pid command.pid
  start_server --gather 0s sh export.sh
  "$PROGRAM" report -s scan.sock -- sh command.sh &
  local report=$!
  wait_for test -s command.pid -a -s export.pid

  local pid
  pid=$(cat command.pid)
  {
    eval "$1"
    while read -r -t 30 _; do :; done
    if kill -0 "$pid"; then echo "the command outlived its input after: $1" >> wrong; fi
  } < "/proc/$pid/fd/0"
  kill $server || true
  wait
} 2>> log

cat > export.sh <<'END'
printf 'id\n1\n'
echo $$ > export.pid
exec sleep 60
END

cat > command.sh <<'END'
setsid -fw sh -c 'echo $$ > command.pid; exec sleep 60'
END

: > wrong
for signal in TERM KILL USR1 ABRT; do try_ending "kill -$signal \$report"; done
for signal in TERM KILL; do try_ending "kill -$signal \$server"; done
try_ending 'kill -KILL $(cat export.pid)'
diff /dev/null wrong

# A command whose report is killed doesn't take the rows so far for all of them. That's a race
# between its input ending and its own SIGKILL, so it's tried many times.
start_server --gather 0s sh -c 'echo id; seq 2; sleep 60'
cat > count.sh <<'END'
read -r header
echo $$ > command.pid
rows=0
while read -r row; do rows=$((rows + 1)); done
echo $rows > total
END
echo earlier > total
for _ in $(seq 30); do
  rm command.pid
  "$PROGRAM" report -s scan.sock -- sh count.sh &
  wait_for test -s command.pid
  kill -KILL $!
  wait_for is_gone command.pid
  test "$(cat total)" = earlier
done 2> /dev/null

stop_server
