#!/bin/sh
# Searches 20,000 public names of nearly 1,000 bytes, in over 300 words, for 20,000 confidential ones.
# Each has its supplier's name starting in the middle of a word, which doesn't count.
set -eu

awk 'BEGIN {
  for (n = 0; n < 320; n++) filler = filler "ab "
  print "unit kg mass 1"
  for (i = 0; i < 20000; i++) {
    print "confidential process sup-" i " kg \"Alcoa " i "\""
    print "process product-" i " kg \"" filler "Metal coa " i "\""
  }
}' > names.txt

"$PROGRAM" pack names.txt names.sfp
"$PROGRAM" fold names.sfp shared.sfp > report
grep -q 'Removed 20,000 processes and kept 20,000' report

echo 'process last kg www.al-coa19999.example' >> names.txt
"$PROGRAM" pack names.txt names.sfp
code=0
"$PROGRAM" fold names.sfp leaked.sfp 2> error || code=$?
test "$code" = 1
test ! -e leaked.sfp
grep -q '"Alcoa 19999" would survive in "www.al-coa19999.example"' error
