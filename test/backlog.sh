#!/bin/bash
# Runs slow reports over 50 MB of rows, and watches the room that the server takes for them.
. "$(dirname "$0")/helpers.sh"

# The server's files have no names, but they can be reached through its descriptors.
room() {
  find "/proc/$server/fd" -lname "$(pwd -P)/spill/*" -exec stat -Lc %s {} + |
    awk '{ total += $1 } END { print total + 0 }'
}

count() { report "$@" -- sh -c 'until test -e wake; do sleep 0.05; done; wc -l'; }

# share_pass MB: runs a whole pass for a narrow report and a wide one, before either reads a row.
share_pass() {
  rm -f start wake
  TMPDIR=$PWD/spill start_server --backlog "$1" sh export.sh
  count -c id > narrow &
  local narrow=$!
  { count || echo "exit code $?"; } > wide 2> err &
  local wide=$!
  wait_for summary_has 'reports reading: 2'
  touch start
  wait_for grep -q 'pass 1 ended' log
  test "$(room)" -gt 0
  test "$(room)" -le "$1"000000

  touch wake
  wait $narrow
  wait $wide
  test "$(room)" = 0
  stop_server
}

cat > export.sh <<'END'
echo id,pad
until test -e start; do sleep 0.05; done
seq -f "%.0f,$(printf %093d 0 | tr 0 x)" 0 499999
END

mkdir spill
trap 'touch wake; kill_jobs' EXIT

share_pass 20
test "$(cat narrow)" = 500001
test "$(cat wide)" = 'exit code 1'
grep -q 'too far behind' err

share_pass 100
test "$(cat narrow)" = 500001
test "$(cat wide)" = 500001

# share_batch MB: the same for a batch, whose slow report only reads once the fast one is saved.
share_batch() {
  rm -rf results
  mkdir results
  start_server --backlog "$1" sh export.sh
  write_plan 'slow,,,until [ -e results/fast ]; do sleep 0.1; done; wc -l' 'fast,id,,wc -l'
  { batch results || echo "exit code $?"; } > table
  test "$(cat results/fast)" = 500001
  grep -qx fast,ok,500000,, table
  stop_server
}

share_batch 20
grep -q '^slow,failed,,,.*too far behind' table
grep -qx 'exit code 1' table
test ! -e results/slow

share_batch 100
test "$(tail -n +2 table)" = $'slow,ok,500000,,\nfast,ok,500000,,'
test "$(cat results/slow)" = 500001
