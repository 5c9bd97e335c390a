#!/bin/bash
# Ends real exports in the ways that leave their output looking whole.
. "$(dirname "$0")/helpers.sh"

cat > export.sh <<'END'
printf 'id\n1\n2\n'
. ./ending
END

start_server --gather 0s sh export.sh

# The export is killed between two rows.
for signal in 9 15; do
  echo "kill -$signal \$\$" > ending
  fails_to_save_with "the export was killed by signal $signal"
done

# It exits with 0, but leaves a process that could have printed more.
echo 'sleep 60 & echo $! > export.pid' > ending
fails_to_save_with 'the export left a process running'
is_gone export.pid

# A process that outlives the export only briefly is waited for, and its rows count.
echo '{ sleep 0.1; echo 3; } &' > ending
report -o result
printf 'id\n1\n2\n3\n' | cmp - result

stop_server
