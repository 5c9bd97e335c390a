# What the scripts in this folder and in slow/ share. Each begins in an empty folder, with the built
# program's path in PROGRAM. It ends at its first failing command, and its jobs are then killed.
set -Eeu
trap 'show_failure "${BASH_SOURCE[0]##*/}:$LINENO"' ERR
trap kill_jobs EXIT
top=$PWD

show_failure() {
  local file
  echo "failed at $1"
  for file in log out err table wrong; do
    if [ -f $file ]; then tail -v -n 30 $file; fi
  done
}

kill_jobs() { kill -KILL $(jobs -p) 2> /dev/null || true; }
enter_new_folder() { cd "$(mktemp -d "$top/case.XXXXXX")"; }
now_ms() { echo $(($(date +%s%N) / 1000000)); }

# wait_for TEST...: waits up to a minute for the test to pass.
wait_for() {
  for _ in $(seq 1200); do
    if "$@"; then return; fi
    sleep 0.05
  done
  echo "still not true: $*"
  return 1
}

# launch_server ARGUMENT...: runs `serve` as $server, with $server_files as any limit on its files.
launch_server() {
  : > log
  (
    if [ -n "${server_files:-}" ]; then ulimit -n "$server_files"; fi
    exec "$PROGRAM" serve -s scan.sock "$@"
  ) > served 2>> log &
  server=$!
}

# The same, and it returns once the server answers.
start_server() {
  launch_server "$@"
  wait_for summary_has 'passes run: 0'
}

stop_server() {
  kill -TERM $server
  wait $server
}

# After `report &` or `batch &`, $! is a subshell. To signal the program, run "$PROGRAM" itself.
report() { "$PROGRAM" report -s scan.sock "$@"; }

# batch FOLDER [OPTION...]: runs the plan that write_plan wrote.
batch() { "$PROGRAM" batch -s scan.sock -o "$@" plan.csv; }
write_plan() { printf '%s\n' name,columns,ordered,command "$@" > plan.csv; }

# exits_with CODE COMMAND...
exits_with() {
  local code=0
  "${@:2}" || code=$?
  test $code = "$1"
}

# fails_with MESSAGE ARGUMENT...: runs a report, which has to fail so and print no result.
fails_with() {
  exits_with 1 report "${@:2}" > out 2> err
  test ! -s out
  # The runtime may first log a line of its own, when it kills a process that was left running.
  test "$(tail -n 1 err)" = "sharescan: $1"
}

# The same for a report that saves its result, which has to leave the earlier one alone.
fails_to_save_with() {
  echo earlier > result
  fails_with "$1" -o result "${@:2}"
  has_lines result earlier
}

summary_has() { "$PROGRAM" summary -s scan.sock 2> /dev/null | grep -qx "$1"; }

# has_lines FILE LINES: the lines are given with spaces between them.
has_lines() { test "$(paste -sd ' ' "$1")" = "$2"; }

# table_is ROW...: the file `table` has a batch's header, and then just these rows.
table_is() { diff <(printf '%s\n' name,status,rows,version,reason "$@") table; }

# is_gone FILE: a process has written its id there, and has ended.
is_gone() { test -s "$1" && ! kill -0 "$(cat "$1")" 2> /dev/null; }
