#!/bin/sh
# Folds a model of 20,000 processes, nearly all in one loop, whose totals are all 2 kg.
set -eu

awk -v substances=5 -f "$(dirname "$0")/large_loop.awk" > large.txt

"$PROGRAM" pack large.txt large.sfp
"$PROGRAM" fold large.sfp shared.sfp > report 2> warnings
grep -q 'Removed 1,000 processes and kept 19,000' report
test "$("$PROGRAM" totals shared.sfp | grep -c '(kg)  *2$')" = 95000
if grep -aqE 'secret|Hidden' shared.sfp; then
  echo "a confidential name survived"
  exit 1
fi
