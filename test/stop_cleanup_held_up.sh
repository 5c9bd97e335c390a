#!/bin/bash
# A stopped command has its whole time to clean up, whichever of its report's processes is held up.
. "$(dirname "$0")/cleanup_helpers.sh"

if ! strace -o /dev/null true || [ "$(id -u)" != 0 -a -e /proc/sys/kernel/yama ]; then
  echo 'strace is needed to hold up processes, and has to be able to attach' > "$SKIP_FILE"
  exit
fi

: > wrong

# held_up ACTION DEPTH CALL: the process that's so far below the batch or the report waits 7 s at
# its next such call. That's longer than any limit that a signal might start.
held_up() {
  start_commands "$1" 1 "$waiting_shell"
  local process=$running
  for _ in $(seq "$2"); do process=$(pgrep -P "$process"); done
  strace -o /dev/null -e "inject=?$3:delay_enter=7000000:when=1" -p "$process" 2> attached &
  wait_for grep -q attached attached
  kill $running
  ends_by TERM 1
}

# Below a batch is its report, then the helper, and then the process that tracks the command's tree.
for call in kill write; do try held_up batch 0 $call; done
for call in kill sendto exit_group; do
  try held_up batch 1 $call
  try held_up report 0 $call
done
for call in kill recvfrom pipe2 exit_group; do
  try held_up batch 2 $call
  try held_up report 1 $call
done
for call in kill read waitid; do
  try held_up batch 3 $call
  try held_up report 2 $call
done
wait

diff /dev/null wrong
