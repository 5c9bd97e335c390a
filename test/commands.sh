#!/bin/bash
# When a report's own command counts as having succeeded, and which files it's given.
. "$(dirname "$0")/helpers.sh"

unread="the report's command exited before it had read every row"

# While the file `hold` exists, the export pauses before its last row.
cat > export.sh <<'END'
printf '#version 7\nid,grade\n1,A\n2,B\n'
while test -e hold; do sleep 0.05; done
echo 3,A
END
start_server sh export.sh

# A command has to read every row, even if they all fit in its pipe.
touch hold
fails_with "$unread" -- head -n 2
fails_with "the report's command couldn't be run: no such file or folder" -- ./missing
fails_with "$unread" -- sh -c 'until test -e quit; do sleep 0.05; done' &
idle=$!
wait_for summary_has 'reports reading: 1'
rm hold
wait_for summary_has 'reports supplied: 1'
touch quit
wait $idle

# From here on, the rows are there as soon as a command starts.
stop_server
start_server --gather 0s sh export.sh

# A command is killed, or leaves a process running, after it has read every row.
fails_to_save_with "the report's command was killed by signal 9" -- sh -c 'cat; kill -9 $$'
fails_to_save_with "the report's command left a process running" \
  -- sh -c 'cat; sleep 60 & echo $! > command.pid'
is_gone command.pid

# What a command does with the bytes that it takes from its pipe can't be seen. So once the last
# row is there, head takes them all and succeeds, but a command that leaves one byte fails.
report -c id -o result -- sh -c 'sleep 2; head -n 1'
test "$(cat result)" = id
fails_to_save_with "$unread" -c id -- sh -c 'sleep 0.5; dd bs=1 count=8 2> /dev/null'

# A command is judged by its own exit code, so only pipefail shows a failure in an earlier stage.
mkdir results
echo old > results/x
write_plan "x,,,bash -o pipefail -c '(cat; exit 3) | sort'" 'y,grade,,grep -x F | wc -l'
if batch results > table; then exit 1; fi
table_is "x,failed,,,the report's command exited with code 3" y,ok,3,7,
has_lines results/x old
has_lines results/y 0

# A command isn't given its report's other files, so <(...) has to be inside its own shell.
if report -c grade -- grep -cxf <(echo A) 2> /dev/null; then exit 1; fi
test "$(report -c grade -- bash -c 'grep -cxf <(echo A)')" = 2
