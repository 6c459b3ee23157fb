#!/bin/sh
# Blends a model of 1,000 products, 2,000 confidential processes and 20,000 background ones in a loop.
# A background product's total of each gas is 2 kg, so a supplier's is 3 kg, of which it lists 1 kg.
# Each product buys from two plants of one company, and half as much from another company.
set -eu

awk 'BEGIN {
  srand(1)
  print "unit kg mass 1"
  for (s = 0; s < 5; s++) print "substance gas" s " kg"
  for (i = 0; i < 20000; i++) {
    print "process background-" i " kg \"Background " i "\""
    for (n = 0; n < 8; n++) print "uses 0.0625 kg background-" int(rand() * 20000) % 20000
    for (s = 0; s < 5; s++) print "emits 1 kg gas" s
  }
  for (i = 0; i < 2000; i++) {
    print "confidential process secret-" i " kg \"Hidden works " i "\""
    print "company \"Firm " int(i / 2) "\""
    for (n = 0; n < 10; n++) print "uses 0.1 kg background-" (10 * i + n)
    for (s = 0; s < 5; s++) print "emits 1 kg gas" s
  }
  for (i = 0; i < 1000; i++) {
    print "process product-" i " kg \"Product " i "\""
    for (n = 0; n < 3; n++) print "uses 1 kg secret-" (2 * i + n) % 2000
  }
}' > trial.txt
"$PROGRAM" pack trial.txt trial.sfp

is_refused() {
  code=0
  "$PROGRAM" fold trial.sfp shared.sfp --strict $1 > report 2> warnings || code=$?
  test "$code" = 1
  test ! -e shared.sfp
  test ! -s report
  test "$(grep -c "^warning: .* comes $2 confidential supplier, Firm [0-9]*$" warnings)" = "$3"
  tail -n 1 warnings | grep -q "^footfold: $4 figures are exposed"
}

is_refused "" "from just one" 30000 30,000
is_refused "--blend --max-share 66" "mostly from one" 5000 5,000

"$PROGRAM" fold trial.sfp shared.sfp --strict --blend --max-share 67 > report 2> warnings
test ! -s warnings
grep -q '^Blended 1,000 processes\.$' report
test "$("$PROGRAM" totals shared.sfp | grep -c '(kg)  *9$')" = 5000
if grep -aqE 'secret|Hidden|Firm' shared.sfp; then
  echo "a confidential name survived"
  exit 1
fi
