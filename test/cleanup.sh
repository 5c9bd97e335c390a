#!/bin/bash
# Short of SIGKILL, nothing may cost a stopped command its SIGTERM or its time to clean up.
. "$(dirname "$0")/stop_helpers.sh"

if ! strace -o /dev/null true || [ "$(id -u)" != 0 -a -e /proc/sys/kernel/yama ]; then
  echo 'strace is needed to hold up processes, and has to be able to attach' > "$SKIP_FILE"
  exit
fi

: > wrong

# try CASE...: runs it in the background, in a folder of its own.
try() {
  (
    enter_new_folder
    trap kill_jobs EXIT
    trap 'echo "$name: $BASH_COMMAND: $(head -n 1 err)" >> "$top/wrong"' ERR
    name=$*
    "$@" > /dev/null 2>&1
  ) &
}

# held_up ACTION DEPTH CALL: the process that's so far below the batch or the report waits 7 s at
# its next such call. That's longer than any limit that a signal might start.
held_up() {
  start "$1" 1 "$waiting_shell"
  local process=$running
  for _ in $(seq "$2"); do process=$(pgrep -P "$process"); done
  strace -o /dev/null -e "inject=?$3:delay_enter=7000000:when=1" -p "$process" 2> attached &
  wait_for grep -q attached attached
  kill $running
  ends_by TERM 1
}

# Below a batch is its report, then the helper, and then the process that tracks the command's tree.
for call in kill write; do try held_up batch 0 $call; done
for call in kill sendto exit_group; do
  try held_up batch 1 $call
  try held_up report 0 $call
done
for call in kill recvfrom pipe2 exit_group; do
  try held_up batch 2 $call
  try held_up report 1 $call
done
for call in kill read waitid; do
  try held_up batch 3 $call
  try held_up report 2 $call
done
wait

# repeated ACTION TARGET FIRST SECOND: the target is empty for the process, or - for its group.
repeated() {
  start "$1" 1 "$slow_trap"
  kill "-$3" "$2$running"
  sleep 0.5
  kill "-$4" "$2$running"
  ends_by "$3" 1
}

# ignoring ACTION IGNORED SIGNAL: it goes on ignoring the one, and is stopped by the other.
ignoring() {
  echo "${slow_trap//\/N//1}" > command.sh  # It would inherit that, and so couldn't set its trap.
  start "$1" 1 'exec env --default-signal sh ../command.sh' env "--ignore-signal=$2"
  kill "-$2" "-$running"
  sleep 2
  has_files done 0
  kill "-$3" $running
  ends_by "$3" 1
}

for action in report batch; do
  for target in '' -; do
    for pair in 'INT INT' 'TERM INT' 'TERM TERM' 'HUP HUP'; do
      try repeated $action "$target" $pair
    done
  done
  for pair in 'TERM INT' 'INT TERM' 'HUP INT'; do try ignoring $action $pair; done
done
wait

one_processor="taskset -c $(sed -n 's/^Cpus_allowed_list:\s*\([0-9]*\).*/\1/p' /proc/self/status)"

# Each of these needs 1 s of the processor that they share, and then one never ends by itself.
crowded() {
  local work="(ulimit -t 1; while :; do :; done); touch done/N; test -e done/4 || exit 1"
  start batch 4 "trap '$work; while :; do :; done' TERM; touch up/N; $pipeline" $one_processor
  kill $running
  ends_by TERM 4
}

try crowded
wait

diff /dev/null wrong
