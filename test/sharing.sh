#!/bin/bash
# Real reports share a pass, wrap around and start over.
. "$(dirname "$0")/helpers.sh"

# Prints two rows, and then takes the file `go` as its cue to print two more.
cat > export.sh <<'END'
version=$(cat version)
printf '#version %s\nid,grade\n1,%s\n2,%s\n' $version $version $version
sh -c 'echo $$ > new.pid; mv new.pid export.pid; until rm go 2> /dev/null; do sleep 0.05; done'
printf '3,%s\n4,%s\n' $version $version
END
echo A > version

start_server sh export.sh

# A late report gets the end and then the start. The second pass is stopped, since it has no cue.
report --ordered -c id -o first.csv &
first=$!
wait_for summary_has 'rows exported: 2'
report -c id -o late.csv -- cat /dev/stdin &
late=$!
wait_for summary_has 'reports reading: 2'
touch go
wait $first
wait $late
has_lines first.csv 'id 1 2 3 4'
has_lines late.csv 'id 3 4 1 2'
wait_for is_gone export.pid

# After a new version, the command is run again. Its first run never sees its input end.
report > /dev/null &
wait_for summary_has 'rows exported: 8'
report -c grade -- sh -c 'echo started >> runs; cat; echo ended >> runs' > straddler.csv 2> err &
straddler=$!
wait_for summary_has 'reports reading: 2'
wait_for test -s runs
echo B > version
touch go
wait_for summary_has 'rows exported: 12'
touch go
wait $straddler
has_lines straddler.csv 'grade B B B B'
has_lines runs 'started started ended'

stop_server
grep -qx 'reports started over: 1' served
