#!/bin/bash
# However a report is cut short, no stage of its command may take part of the rows for all of them.
. "$(dirname "$0")/helpers.sh"
ulimit -c 0

cat > export.sh <<'END'
printf 'id\n1\n'
until test -e crash -o -e end; do sleep 0.1; done
test -e end
END

is_unused() { ! readlink /proc/[0-9]*/cwd | grep -qxF "$1"; }

# cut_short ACTION ENDING COMMAND: ends a report or a batch, once its command has made `seen`.
cut_short() {
  mkdir work
  start_server --gather 0s sh "$top/export.sh"
  write_plan "r,,,\"${3//\"/\"\"}\""
  cd work
  case $1 in
    report) "$PROGRAM" report -s ../scan.sock -- sh -c "$3" & ;;
    batch) "$PROGRAM" batch -s ../scan.sock -o . ../plan.csv & ;;
  esac
  local running=$! code=0
  wait_for test -e seen
  sleep 0.5
  eval "$2"
  wait $running || code=$?
  kill $server || true
  cd ..
  wait_for is_unused "$(pwd -P)/work" && test $code != 0
}

# try CHECK ENDING COMMAND: runs both a report and a batch in the background, and then the check.
try() {
  for action in report batch; do
    (
      enter_new_folder
      cut_short $action "$2" "$3" > err 2>&1 && eval "$1" || echo "$action: $3: $2" >> "$top/wrong"
    ) &
  done
}

: > wrong
nothing_seen='test -e work/seen -a ! -s work/seen'
cleaned="$nothing_seen -a -e work/cleaned"
fail_pass='touch ../crash'

try "$nothing_seen" 'kill -KILL $running' 'cat | timeout 60 wc -l > seen'
try "$nothing_seen" "$fail_pass" 'cat | (trap "" TERM; wc -l > seen)'
try "$cleaned" "$fail_pass" 'trap "touch cleaned; exit 1" TERM; cat | wc -l > seen'
wait

# The last stage of each of these outlives SIGTERM, and only then makes `seen`.
export deaf=$top/deaf
printf '#!/bin/sh\ntrap "" TERM; wc -l "$@" > seen\n' > deaf
chmod +x deaf
for ending in 'kill -'{KILL,TERM,USR1}' $running' 'kill $running; sleep 1; kill -KILL $running' \
  'kill -KILL $server' "$fail_pass"; do
  try "$nothing_seen" "$ending" 'cat | cat | timeout 60 $deaf'
  try "$nothing_seen" "$ending" 'cat | setsid -w $deaf'
  try "$nothing_seen" "$ending" 'setsid -w cat | $deaf'
  try "$nothing_seen" "$ending" 'mkfifo pipe; $deaf pipe & cat > pipe'
  try "$nothing_seen" "$ending" 'bash -c "tee >($deaf)"'
  try "$nothing_seen" "$ending" 'bash -c "timeout 60 $deaf <(cat)"'
  try "$nothing_seen" "$ending" 'trap "" TERM; : > seen; sleep 1; cat | timeout 60 $deaf'
  wait
done

# This one makes pipelines all the time, so the signal may come at any point in setting one up.
for _ in 1 2 3 4; do
  try "$nothing_seen" 'kill $running' 'trap "" TERM; : > seen; while :; do
    env --default-signal echo end | { read -r _ || echo cut short >> seen; }; done'
done
wait

# That lasts until the command has ended, even if it has been given every row.
for signal in KILL TERM; do
  try "$nothing_seen" "touch ../end; wait_for test -e read; kill -$signal \$running" \
    '{ cat; touch read; sleep 60; } | timeout 60 $deaf'
done

# None of this may cost a command its cleanup, which here takes a pipeline and half a second.
clean='trap "sleep 0.5 | cat; touch cleaned; exit 1" TERM'
for ending in 'kill $running' "$fail_pass"; do
  try "$cleaned" "$ending" "cat | ($clean; wc -l > seen)"
  try "$cleaned" "$ending" "$clean; : > seen; rows=\$(cat | wc -l); echo \$rows > seen"
  try "$cleaned" "$ending" "$clean; cat | \$deaf"
  try "$cleaned" "$ending" "cat | ($clean; \$deaf)"
  try "$cleaned" "$ending" "cat | bash -c '$clean; : > seen; while read -r _; do :; done'"
done
wait

diff /dev/null wrong
