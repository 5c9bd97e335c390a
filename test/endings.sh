#!/bin/bash
# Ends real exports and commands in the ways that leave their output looking whole.
. "$(dirname "$0")/helpers.sh"

cat > export.sh <<'END'
printf 'id\n1\n2\n'
. ./ending
END

start_server --gather 0s sh export.sh

# The export is killed between two rows.
for signal in 9 15; do
  echo "kill -$signal \$\$" > ending
  fails_to_save_with "the export was killed by signal $signal"
done

# It exits with 0, but leaves a process that could have printed more.
echo 'sleep 60 & echo $! > export.pid' > ending
fails_to_save_with 'the export left a process running'
is_gone export.pid

# A report's command does the same, after it has read every row.
: > ending
fails_to_save_with "the report's command was killed by signal 9" -- sh -c 'cat; kill -9 $$'
fails_to_save_with "the report's command left a process running" \
  -- sh -c 'cat; sleep 60 & echo $! > command.pid'
is_gone command.pid

# What a command does with the bytes that it takes from its pipe can't be seen. So once the last
# row is there, head takes them all and succeeds, but a command that leaves one byte fails.
report -o result -- sh -c 'sleep 2; head -n 1'
test "$(cat result)" = id
fails_to_save_with "the report's command exited before it had read every row" \
  -- sh -c 'sleep 0.5; dd bs=1 count=6 2> /dev/null'

# A process that outlives the export only briefly is waited for, and its rows count.
echo '{ sleep 0.1; echo 3; } &' > ending
report -o result
printf 'id\n1\n2\n3\n' | cmp - result

# A command whose report is killed doesn't take the rows so far for all of them. That's a race
# between its input ending and its own SIGKILL, so it's tried many times.
echo 'sleep 60' > ending
cat > count.sh <<'END'
read -r header
echo $$ > command.pid
rows=0
while read -r row; do rows=$((rows + 1)); done
echo $rows > total
END
echo earlier > total
for _ in $(seq 30); do
  rm command.pid
  "$PROGRAM" report -s scan.sock -- sh count.sh &
  wait_for test -s command.pid
  kill -KILL $!
  wait_for is_gone command.pid
  test "$(cat total)" = earlier
done 2> /dev/null

stop_server
