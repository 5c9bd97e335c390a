#!/bin/bash
# Changes what a report's --out names while the report waits, and saves to named pipes.
. "$(dirname "$0")/helpers.sh"
umask 022

set_up() {
  rm -rf place
  mkdir -p place/results
  echo earlier > place/results/grades.csv
  ln -s grades.csv place/results/latest.csv
}

describe() {
  find place -printf '%p %M %l\n' | sort
  grep -r '' place | sort
}

# try_change NAME CHANGE: it makes no difference whether the change comes before the report that
# saves NAME, or while that's running.
try_change() {
  set_up
  (cd place/results && eval "$2")
  touch go
  report -o "place/results/$1"
  describe > expected

  set_up
  report -o "place/results/$1" &
  local running=$!
  wait_for summary_has 'reports reading: 1'
  (cd place/results && eval "$2")
  touch go
  if ! wait $running || ! describe | diff expected -; then echo "wrong after: $2" >> wrong; fi
}

cat > export.sh <<'END'
printf 'id\n1\n'
until rm go 2> /dev/null; do sleep 0.05; done
END

start_server --gather 0s sh export.sh

: > wrong
try_change grades.csv 'chmod 600 grades.csv'
try_change grades.csv 'mv grades.csv old.csv'
try_change grades.csv 'mv grades.csv old.csv; ln -s old.csv grades.csv'
try_change grades.csv 'cd ..; mv results archive; mkdir results'
try_change grades.csv 'cd ..; rm -r results; mkdir results'
try_change new.csv 'touch new.csv; chmod 600 new.csv'
try_change latest.csv 'touch next.csv; ln -sf next.csv latest.csv'
diff /dev/null wrong

# A named pipe's reader gets the whole result, and isn't left waiting if the report fails.
mkfifo pipe
report -o pipe &
touch go
test "$(timeout 30 paste -s pipe)" = $'id\t1'
wait $!
"$PROGRAM" report -s scan.sock -o pipe -c missing 2> /dev/null &
timeout 30 cmp /dev/null pipe
if wait $!; then exit 1; fi

stop_server
