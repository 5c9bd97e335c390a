#!/bin/bash
# A batch's first pass fails behind 1.5 GB of unread rows. This needs 5 GB in $TMPDIR. Run it by
# hand, in an empty folder, with the built program's path in PROGRAM.
. "$(dirname "$0")/../test/helpers.sh"

cat > export.sh <<'END'
echo >> passes; echo id; yes $(printf %0999d 1) | head -n 1500000; [ $(wc -l < passes) -gt 1 ]
END

start_server --backlog 4000 sh export.sh

mkdir results
write_plan 'locked,,,[ -e tried ] || { touch tried; sleep 15; exit 3; }; wc -l'
batch results --retries 1 > table
test "$(tail -n 1 table)" = locked,ok,1500000,,
test "$(cat results/locked)" = 1500001
summary_has 'passes run: 2'
