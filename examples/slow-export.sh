#!/bin/sh
# Stands in for a slow export of course records.
set -e

echo '#version 2027-spring'
echo student,course,grade
for row in Ada,Logic,A Ben,Logic,B Cleo,Botany,A 'Dev,"Law, Tax",C' Eve,Botany,A; do
  sleep 1
  echo "$row"
done
