#!/bin/bash
# Launches more batches at once than the server has files for, over an export that keeps changing.
. "$(dirname "$0")/helpers.sh"

cat > export.sh <<'END'
printf '#version %s\nid\n1\n' $$
sleep 0.2
while test -e hold; do sleep 0.05; done
printf '2\n%s\n' $$
END

server_files=40 start_server --gather 0s sh export.sh

# One that could never fit is told so, along with the limit.
mkdir refused
write_plan $(seq -f 'r%.0f,id,,' 50)
if batch refused > table; then exit 1; fi
test "$(grep -c ',failed,,,.*too many' table)" = 50
limit=$(sed -n '2s/.* \([0-9]*\) at most/\1/p' table)
write_plan $(seq -f 'r%.0f,id,,' $((limit + 1)))
if batch refused > table; then exit 1; fi
summary_has 'passes run: 0'

# all_agree COUNT SIZE ORDERED LONE: launches that many batches, and as many lone reports with each.
all_agree() {
  local running=() n pid
  write_plan $(seq -f "r%.0f,id,$3," "$2")
  for n in $(seq "$1"); do
    mkdir -p "results$n"
    timeout 120 "$PROGRAM" batch -s scan.sock -o "results$n" plan.csv > "table$n" 2>> log &
    running+=($!)
    for _ in $(seq "$4"); do
      timeout 120 "$PROGRAM" report -s scan.sock > /dev/null 2>> log &
      running+=($!)
    done
  done
  for pid in "${running[@]}"; do wait "$pid"; done

  for n in $(seq "$1"); do
    local version
    version=$(tail -n 1 "results$n/r1")
    tail -n +2 "table$n" | diff <(seq -f "r%.0f,ok,3,$version," "$2") -
    test "$(cat "results$n"/* | sort -u | wc -l)" = "$(sort -u "results$n/r1" | wc -l)"
    rm -r "results$n"
  done
}

all_agree 3 8 yes 0
all_agree 20 "$limit" yes 0
all_agree 10 5 no 4

# While the server is full, a batch that could never fit still fails, and one that just fits waits.
mkdir full next
touch hold
write_plan $(seq -f 'r%.0f,id,,' 13)
mv plan.csv large.csv
write_plan 'r1,id,,touch seated; cat' $(seq -f 'r%.0f,id,,' 2 "$limit")
batch full > /dev/null &
full=$!
wait_for test -e seated
batch next > /dev/null &
next=$!
if timeout 20 "$PROGRAM" batch -s scan.sock -o refused large.csv > table; then exit 1; fi
test "$(grep -c ',failed,,,.*too many.* 12 at most' table)" = 13
sleep 1
rm hold
wait $full
wait $next
