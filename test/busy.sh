#!/bin/bash
# A busy machine may hold up any process at any point. That slows a report, but mustn't fail it.
. "$(dirname "$0")/helpers.sh"

if ! strace -o /dev/null true; then
  echo 'strace is needed to hold up processes' > "$SKIP_FILE"
  exit
fi

start_server sh -c 'echo id; seq 3'
write_plan 'r,,,cat | wc -l'

# held_up CALL ARGUMENT...: each of the program's processes waits 2.5 s at its first such call.
held_up() {
  strace -f -o /dev/null -e "inject=?$1:delay_enter=2500000:when=1" \
    "$PROGRAM" -s scan.sock "${@:2}" > /dev/null 2>> log
}

calls='execve exit_group kill wait4 waitid setpgid pipe2 close connect read write fsync'
for call in $calls; do
  mkdir "$call"
  held_up "$call" report -o "$call/lone" -- sh -c 'cat | wc -l' &
  running+=($!)
  held_up "$call" batch -o "$call" plan.csv &
  running+=($!)
done

wait "${running[@]}" || true
for call in $calls; do printf '%s:4\n' "$call"/{lone,r}; done > expected
grep . $(cut -d : -f 1 expected) | diff expected -
