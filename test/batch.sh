#!/bin/bash
# Runs batches with real shells, links, pipes and signals.
. "$(dirname "$0")/helpers.sh"
umask 022

printf '#version 7\nid,dept,grade\n1,Law,A\n2,Art,B\n3,Law,A\n' > export.csv
server_files=1024 start_server --gather 0s cat export.csv
mkdir results

# A hundred reports share one pass, even if each has a command, and the batch has few files too.
write_plan $(seq -f 'r%.0f,id,,cat' 100)
(ulimit -n 1024 && batch results > table)
table_is $(seq -f 'r%.0f,ok,3,7,' 100)
summary_has 'passes run: 1'
summary_has 'passes saved: 99'

# A command has the batch's folder and variables, and the plan may come from a pipe.
write_plan 'a-count,grade,no,grep -cx A' 'where,id,,cat > /dev/null; echo $TERM_NAME; pwd -P'
TERM_NAME=spring "$PROGRAM" batch -s scan.sock -o results <(cat plan.csv) > table
table_is a-count,ok,3,7, where,ok,3,7,
has_lines results/a-count 2
has_lines results/where "spring $(pwd -P)"

# A folder may have any name.
odd=$'./-a \xff"'
mkdir "$odd"
batch "$odd" > table
has_lines "$odd/a-count" 2

# Results are saved as --out saves them. A pipe that nobody is reading yet holds up no other.
echo old | tee elsewhere > results/private
chmod 600 results/private
ln -s ../elsewhere results/link
mkfifo results/pipe
write_plan pipe,id,, link,id,, private,id,, 'broken,id,,cat; exit 3'
"$PROGRAM" batch -s scan.sock -o results plan.csv > table &
running=$!
wait_for has_lines results/private 'id 1 2 3'
has_lines results/pipe 'id 1 2 3'
if wait $running; then exit 1; fi
table_is pipe,ok,3,7, link,ok,3,7, private,ok,3,7, \
  "broken,failed,,,the report's command exited with code 3"
has_lines elsewhere 'id 1 2 3'
test -L results/link -a "$(stat -c %a results/private)" = 600

# start_stuck ROW...: starts a batch, in a group of its own, and waits until `quick` is saved.
start_stuck() {
  rm -f results/quick command.pid
  echo old > results/stuck
  write_plan quick,id,, 'stuck,id,,cat; echo $$ > command.pid; exec sleep 60' "$@"
  set -m
  env --default-signal "$PROGRAM" batch -s scan.sock -o results plan.csv > table &
  running=$!
  set +m
  wait_for test -e results/quick -a -s command.pid
}

# ends_with CODE: the batch has to exit so, and leave the earlier result of `stuck`.
ends_with() {
  exits_with "$1" wait $running 2> /dev/null
  has_lines results/stuck old
}

# A signal may come to the batch alone, or to its whole group, as Ctrl-C does.
for signal in 1 2 15; do
  for target in '' -; do
    start_stuck
    kill -$signal "$target$running"
    ends_with $((128 + signal))
    is_gone command.pid
    table_is quick,ok,3,7, stuck,failed,,,interrupted
  done
done

# The table still comes if a command ignores the signal, and a report is stuck on a pipe.
start_stuck pipe,id,, "deaf,id,,trap '' TERM; sleep 60"
kill -TERM $running
ends_with 143
table_is quick,ok,3,7, {stuck,pipe,deaf},failed,,,interrupted

# A batch that's killed takes its reports and their commands with it.
start_stuck pipe,id,,
kill -KILL $running
ends_with 137
wait_for is_gone command.pid
group_is_gone() { ! kill -0 -$running 2> /dev/null; }
wait_for group_is_gone

# A command is judged by its own exit code, so only pipefail shows a failure in an earlier stage.
echo old > results/x
write_plan "x,,,bash -o pipefail -c '(cat; exit 3) | sort'" 'y,grade,,grep -x F | wc -l'
if batch results > table; then exit 1; fi
table_is "x,failed,,,the report's command exited with code 3" y,ok,3,7,
has_lines results/x old
has_lines results/y 0

# A command isn't given its report's other files, so <(...) has to be inside its own shell.
if report -c grade -- grep -cxf <(echo A) 2> /dev/null; then exit 1; fi
test "$(report -c grade -- bash -c 'grep -cxf <(echo A)')" = 2
