# What the scripts in this folder share.

# wait_for TEST...: waits up to a minute for the test to pass.
wait_for() {
  for _ in $(seq 1200); do
    if "$@"; then return; fi
    sleep 0.05
  done
  echo "still not true: $*"
  return 1
}

report() { "$PROGRAM" report -s scan.sock "$@"; }
summary_has() { "$PROGRAM" summary -s scan.sock 2> /dev/null | grep -qx "$1"; }

write_plan() { printf '%s\n' name,columns,ordered,command "$@" > plan.csv; }
batch() { "$PROGRAM" batch -s scan.sock -o "$1" plan.csv; }
