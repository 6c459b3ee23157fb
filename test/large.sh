#!/bin/sh
# Folds a model of 20,000 processes, nearly all in one loop, whose totals are known in advance.
# Each process emits 1 kg of every substance and uses 0.5 kg of other products, so each total is 2 kg.
set -eu

awk 'function id(i) { return (i % 20 == 7 ? "secret-" : "public-") i }
BEGIN {
  srand(1)
  count = 20000
  print "unit kg mass 1\nunit g mass 0.001"
  for (s = 0; s < 5; s++) print "substance gas" s " kg"
  for (i = 0; i < count; i++) {
    if (id(i) ~ /secret/) print "confidential process " id(i) " kg \"Hidden works " i "\""
    else print "process " id(i) " kg \"Product " i "\""
    for (n = 0; n < 8; n++) print "uses 62.5 g " id(int(rand() * count) % count)
    for (s = 0; s < 5; s++) print "emits 1 kg gas" s
  }
}' > large.txt

"$PROGRAM" pack large.txt large.sfp
"$PROGRAM" fold large.sfp shared.sfp > report 2> warnings
grep -q 'Removed 1,000 processes and kept 19,000' report
test "$("$PROGRAM" totals shared.sfp | grep -c '(kg)  *2$')" = 95000
if grep -aqE 'secret|Hidden' shared.sfp; then
  echo "a confidential name survived"
  exit 1
fi
