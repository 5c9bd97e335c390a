#!/bin/bash
# Tests the built program, $PROGRAM, with real processes, pipes and signals. It runs in an empty
# folder.
. "$(dirname "$0")/helpers.sh"

# Prints two rows, and then takes the file `go` as its cue to print two more.
cat > export.sh <<'END'
version=$(cat version)
printf '#version %s\nid,grade\n1,%s\n2,%s\n' $version $version $version
sh -c 'echo $$ > new.pid; mv new.pid export.pid; until rm go 2> /dev/null; do sleep 0.05; done'
printf '3,%s\n4,%s\n' $version $version
END
echo A > version

start_server sh export.sh

# A late report gets the end and then the start. The second pass is stopped, since it has no cue.
report --ordered -c id -o first.csv &
first=$!
wait_for summary_has 'rows exported: 2'
report -c id -o late.csv -- cat /dev/stdin &
late=$!
wait_for summary_has 'reports reading: 2'
touch go
wait $first
wait $late
has_lines first.csv 'id 1 2 3 4'
has_lines late.csv 'id 3 4 1 2'
wait_for is_gone export.pid

# After a new version, the command is run again. Its first run never sees its input end.
report > /dev/null &
wait_for summary_has 'rows exported: 8'
report -c grade -- sh -c 'echo started >> runs; cat; echo ended >> runs' > straddler.csv 2> err &
straddler=$!
wait_for summary_has 'reports reading: 2'
wait_for test -s runs
echo B > version
touch go
wait_for summary_has 'rows exported: 12'
touch go
wait $straddler
has_lines straddler.csv 'grade B B B B'
has_lines runs 'started started ended'

# Killing the last report ends its command, and the export with all that it started.
rm export.pid
"$PROGRAM" report -s scan.sock -- sh -c 'echo $$ > command.pid; exec sleep 60' &
killed=$!
wait_for test -s command.pid -a -s export.pid
kill -KILL $killed
wait_for is_gone command.pid
wait_for is_gone export.pid

# A command has to read every row, even if they all fit in its pipe.
unread="the report's command exited before it had read every row"
fails_with "$unread" -- head -n 2
fails_with "the report's command couldn't be run: no such file or folder" -- ./missing
supplied=$("$PROGRAM" summary -s scan.sock | sed -n 's/^reports supplied: //p')
fails_with "$unread" -- sh -c 'until test -e quit; do sleep 0.05; done' &
idle=$!
wait_for summary_has 'reports reading: 1'
touch go
wait_for summary_has "reports supplied: $((supplied + 1))"
touch quit
wait $idle

# Stopping the server stops the export, and fails the report without touching its earlier result.
rm export.pid
fails_with 'the server stopped or dropped the connection, so its answer is incomplete' \
  -o first.csv &
unfinished=$!
wait_for test -s export.pid
stop_server
wait $unfinished
is_gone export.pid
has_lines first.csv 'id 1 2 3 4'
grep -qx 'reports started over: 1' served
