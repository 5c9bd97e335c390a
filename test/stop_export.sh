#!/bin/bash
# The export ends, with all that it started, when its last report is killed or its server stops.
. "$(dirname "$0")/helpers.sh"

cat > export.sh <<'END'
printf 'id\n1\n'
sh -c 'echo $$ > export.pid; exec sleep 300'
echo 2
END
start_server sh export.sh

# Killing the last report ends its command, and the export with all that it started.
"$PROGRAM" report -s scan.sock -- sh -c 'echo $$ > command.pid; exec sleep 60' &
killed=$!
wait_for test -s command.pid -a -s export.pid
kill -KILL $killed
wait_for is_gone command.pid
wait_for is_gone export.pid

# Stopping the server stops the export, and fails the report without touching its earlier result.
rm export.pid
fails_to_save_with 'the server stopped or dropped the connection, so its answer is incomplete' &
unfinished=$!
wait_for test -s export.pid
stop_server
wait $unfinished
is_gone export.pid
