#!/bin/bash
# Runs batches with real shells, links and pipes.
. "$(dirname "$0")/helpers.sh"
umask 022

printf '#version 7\nid,dept,grade\n1,Law,A\n2,Art,B\n3,Law,A\n' > export.csv
server_files=1024 start_server --gather 0s cat export.csv
mkdir results

# A hundred reports share one pass, even if each has a command, and the batch has few files too.
write_plan $(seq -f 'r%.0f,id,,cat' 100)
(ulimit -n 1024 && batch results > table)
table_is $(seq -f 'r%.0f,ok,3,7,' 100)
summary_has 'passes run: 1'
summary_has 'passes saved: 99'

# A command has the batch's folder and variables, and the plan may come from a pipe.
write_plan 'a-count,grade,no,grep -cx A' 'where,id,,cat > /dev/null; echo $TERM_NAME; pwd -P'
TERM_NAME=spring "$PROGRAM" batch -s scan.sock -o results <(cat plan.csv) > table
table_is a-count,ok,3,7, where,ok,3,7,
has_lines results/a-count 2
has_lines results/where "spring $(pwd -P)"

# A folder may have any name.
odd=$'./-a \xff"'
mkdir "$odd"
batch "$odd" > table
has_lines "$odd/a-count" 2

# Results are saved as --out saves them. A pipe that nobody is reading yet holds up no other.
echo old | tee elsewhere > results/private
chmod 600 results/private
ln -s ../elsewhere results/link
mkfifo results/pipe
write_plan pipe,id,, link,id,, private,id,, 'broken,id,,cat; exit 3'
"$PROGRAM" batch -s scan.sock -o results plan.csv > table &
running=$!
wait_for has_lines results/private 'id 1 2 3'
has_lines results/pipe 'id 1 2 3'
if wait $running; then exit 1; fi
table_is pipe,ok,3,7, link,ok,3,7, private,ok,3,7, \
  "broken,failed,,,the report's command exited with code 3"
has_lines elsewhere 'id 1 2 3'
test -L results/link -a "$(stat -c %a results/private)" = 600
