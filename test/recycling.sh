#!/bin/sh
# Adds recycled water to a model of 20,000 processes in one loop. It has to get the same totals
# whether it goes round by way of warm water, or uses itself directly.
set -eu

awk 'function id(i) { return (i % 20 == 7 ? "secret-" : "public-") i }
BEGIN {
  srand(1)
  count = 20000
  print "unit kg mass 1\nunit g mass 0.001\nsubstance gas kg"
  for (i = 0; i < count; i++) {
    if (id(i) ~ /secret/) print "confidential process " id(i) " kg \"Hidden works " i "\""
    else print "process " id(i) " kg \"Product " i "\""
    for (n = 0; n < 8; n++) print "uses 62.5 g " id(int(rand() * count) % count)
    print "emits 1 kg gas"
  }
  print "uses 1 g water\nprocess water kg Cooled\nuses 1 g public-1"
}' > large.txt

pack() {
  printf "$2" | cat large.txt - > "$1.txt"
  "$PROGRAM" pack "$1.txt" "$1.sfp"
}

# Prints the totals of the last product and the water, to 10 digits.
last_totals() {
  "$PROGRAM" totals "$1" | grep -A 2 -E '^(Product 19999|Cooled) ' | awk '/gas/ { printf "%.10g\n", $3 }'
}

for share in 0.99 0.999; do
  pack direct "uses $share kg water\n"
  last_totals direct.sfp > expected
  test "$(wc -l < expected)" = 2
  for kind in "" confidential; do
    pack recycled "uses 1 kg warm\n$kind process warm kg Warmed\nuses $share kg water\n"
    "$PROGRAM" fold recycled.sfp shared.sfp > report 2> warnings
    last_totals recycled.sfp | cmp - expected
    last_totals shared.sfp | cmp - expected
  done
done
