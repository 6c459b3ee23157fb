#!/bin/sh
# A reseller's credit cancels a haulier's emission, and the mill is 200,000 traders further on.
set -eu

awk 'BEGIN {
  count = 200000
  print "unit kg mass 1\nsubstance CO2 kg"
  print "process chair kg Chair\nuses 1 kg haulier\nuses 1 kg reseller"
  print "confidential process haulier kg Haulier\nemits 1 kg CO2"
  print "confidential process reseller kg Reseller\nuses 1 kg s0\nemits -1 kg CO2"
  for (i = 0; i < count; i++) print "confidential process s" i " kg Trader\nuses 1 kg s" i + 1
  print "confidential process s" count " kg Mill\nuses 1 kg mine\nemits 2 kg CO2"
  print "confidential process mine kg Mine\nemits 3 kg CO2"
}' > chain.txt
"$PROGRAM" pack chain.txt chain.sfp

code=0
"$PROGRAM" fold chain.sfp shared.sfp --strict 2> warnings || code=$?
test "$code" = 1
grep -q 'CO2 comes through just one confidential supplier, Mill' warnings
