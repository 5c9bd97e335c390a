# What the scripts about a stopped command's cleanup share. The commands run in the folder `work`.
. "$(dirname "${BASH_SOURCE[0]}")/helpers.sh"

# Each of these has N where its report's number goes.
pipeline='cut -d, -f1 | sort | uniq -c | sort -n | wc -l > seen/N'
quick_trap="trap ': > done/N; exit 1' TERM; : > up/N; $pipeline"
slow_trap="trap 'sleep 1; touch done/N; exit 1' TERM; touch up/N; $pipeline"
waiting_shell="trap 'sleep 1.5; touch done/N; exit 1' TERM; touch up/N"
waiting_shell+="; cat | (trap '' TERM; wc -l > seen/N)"
deaf="trap '' TERM; touch up/N; cat | wc -l > seen/N"

has_files() { test "$(ls -A "work/$1" | wc -l)" = "$2"; }

has_no_command() {
  local process
  for process in /proc/[0-9]*; do
    if [ "$process/cwd" -ef work -a ! "$process/exe" -ef "$PROGRAM" ]; then return 1; fi
  done
}

# start_commands ACTION SIZE COMMAND [WRAPPER...]: starts a server, and then a report or a batch in
# a group of its own, as $running. It returns once the commands are all up.
start_commands() {
  action=$1 size=$2
  rm -rf work scan.sock
  mkdir -p work/{results,up,done,seen}
  start_server sh -c 'echo id; echo 1; sleep 300'
  write_plan "$(for n in $(seq "$size"); do echo "r$n,,,\"${3//\/N//$n}\""; done)"

  local arguments=(batch -o results ../plan.csv)
  if [ "$action" = report ]; then arguments=(report -o results/r1 -- sh -c "${3//\/N//1}"); fi
  set -m
  env -C work --default-signal "${@:4}" "$PROGRAM" -s ../scan.sock "${arguments[@]}" \
    > table 2> err &
  running=$!
  set +m
  wait_for has_files up "$size"
  sleep "${settling:-0.5}"
}

# ends_by SIGNAL DONE: it has to end so, once its commands have gone and that many have cleaned up.
ends_by() {
  exits_with $((128 + $(kill -l "$1"))) wait $running 2> /dev/null
  ended_ms=$(now_ms)
  has_files done "$2"
  has_no_command
  if [ "$action" = batch ]; then table_is $(seq -f 'r%.0f,failed,,,interrupted' "$size"); fi
  grep -vxE 'Terminated|Killed' err | diff /dev/null -
  left_nothing
}

left_nothing() {
  has_files results 0
  test -z "$(cat work/seen/*)"
  stop_server
}

# try CASE...: runs it in the background, in a folder of its own. Any failure goes in `wrong`.
try() {
  (
    enter_new_folder
    trap kill_jobs EXIT
    trap 'echo "$name: $BASH_COMMAND: $(head -n 1 err)" >> "$top/wrong"' ERR
    name=$*
    "$@" > /dev/null 2>&1
  ) &
}

# stop_batches SIZE WAITING_SIZE: stops batches whose commands clean up, have a waiting shell or
# ignore SIGTERM, and kills one. It leaves the time that those which ignore it took in $deaf_ms.
stop_batches() {
  local signal began
  for signal in INT TERM HUP; do
    start_commands batch "$1" "$slow_trap"
    kill -$signal $running
    ends_by $signal "$1"
  done

  start_commands batch "$2" "$waiting_shell"
  kill $running
  ends_by TERM "$2"

  start_commands batch 36 "$deaf"
  began=$(now_ms)
  kill $running
  ends_by TERM 0
  deaf_ms=$((ended_ms - began))
  test $deaf_ms -ge 2000

  start_commands batch "$1" "$slow_trap"
  kill -KILL $running
  wait $running 2> /dev/null || true
  sleep 4
  has_no_command
  has_files done 0
  left_nothing
}
