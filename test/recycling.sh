#!/bin/sh
# Adds recycled water to a model of 20,000 processes in one loop. It has to get the same totals
# whether it goes round by way of warm water, or uses itself directly.
set -eu

awk -v substances=1 -f "$(dirname "$0")/large_loop.awk" > large.txt
printf 'uses 1 g water\nprocess water kg Cooled\nuses 1 g public-1\n' >> large.txt

pack() {
  printf "$2" | cat large.txt - > "$1.txt"
  "$PROGRAM" pack "$1.txt" "$1.sfp"
}

# Prints the totals of the last product and the water, to 10 digits.
last_totals() {
  "$PROGRAM" totals "$1" | grep -A 2 -E '^(Product 19999|Cooled) ' | awk '/gas/ { printf "%.10g\n", $3 }'
}

for share in 0.99 0.999; do
  pack direct "uses $share kg water\n"
  last_totals direct.sfp > expected
  test "$(wc -l < expected)" = 2
  for kind in "" confidential; do
    pack recycled "uses 1 kg warm\n$kind process warm kg Warmed\nuses $share kg water\n"
    "$PROGRAM" fold recycled.sfp shared.sfp > report 2> warnings
    last_totals recycled.sfp | cmp - expected
    last_totals shared.sfp | cmp - expected
  done
done
