#!/bin/sh
# Runs the built program, $PROGRAM, on the example model. It starts in an empty folder.
set -eu

example="$(dirname "$0")/../examples/bicycle.txt"

"$PROGRAM" pack "$example" full.sfp
"$PROGRAM" show full.sfp | grep -q 'Halvorsen frames'

"$PROGRAM" fold full.sfp shared.sfp > report 2> warnings
grep -q 'Removed 3 processes and kept 3' report
grep -q 'SF6 comes from just one confidential supplier' warnings
if grep -aiE 'sup-|Halvorsen|Okafor|Brightwater' shared.sfp report; then
  echo "a confidential name survived"
  exit 1
fi

# A file mustn't be written without its warnings, but a fold that has none loses nothing.
code=0
"$PROGRAM" fold full.sfp unwarned.sfp > report 2> /dev/full || code=$?
test "$code" = 2
test ! -e unwarned.sfp
"$PROGRAM" fold shared.sfp again.sfp > report 2> /dev/full
cmp shared.sfp again.sfp

# A link is another name for the input, so it mustn't be written either.
ln -s full.sfp link.sfp
cp full.sfp original.sfp
code=0
"$PROGRAM" fold full.sfp link.sfp 2> error || code=$?
test "$code" = 2
cmp full.sfp original.sfp

# The comparison and the warnings mustn't end up in the shared file.
code=0
"$PROGRAM" fold full.sfp /dev/stdout > mixed.sfp 2>&1 || code=$?
test "$code" = 2
test "$(cat mixed.sfp)" = "footfold: the output can't be standard output or standard error"
