#!/bin/sh
# Runs the built program, $PROGRAM, on the example model. It starts in an empty folder.
set -eu

example="$(dirname "$0")/../examples/bicycle.txt"

"$PROGRAM" pack "$example" full.sfp
"$PROGRAM" show full.sfp | grep -q 'Halvorsen frames'

"$PROGRAM" fold full.sfp shared.sfp > report 2> warnings
grep -q 'Removed 3 processes and kept 3' report
grep -q 'SF6 comes from just one confidential supplier' warnings
if grep -aiE 'sup-|Halvorsen|Okafor|Brightwater' shared.sfp report; then
  echo "a confidential name survived"
  exit 1
fi

# A title may come before the files, and has to be UTF-8.
"$PROGRAM" fold --title 'Vélos, 2026' full.sfp titled.sfp > report 2> warnings
test "$("$PROGRAM" show titled.sfp | head -n 1)" = "title 'Vélos, 2026'"
code=0
"$PROGRAM" fold full.sfp untitled.sfp --title "$(printf 'V\351los')" 2> error || code=$?
test "$code" = 2
test ! -e untitled.sfp

# A file mustn't be written without its warnings, but a fold that has none loses nothing.
code=0
"$PROGRAM" fold full.sfp unwarned.sfp > report 2> /dev/full || code=$?
test "$code" = 2
test ! -e unwarned.sfp
"$PROGRAM" fold shared.sfp again.sfp > report 2> /dev/full
cmp shared.sfp again.sfp

# If only the comparison is lost, the new file stays, and the error says so.
echo earlier > replaced.sfp
code=0
"$PROGRAM" fold full.sfp replaced.sfp > /dev/full 2> error || code=$?
test "$code" = 2
cmp shared.sfp replaced.sfp
if ! grep -q '^footfold: .*the reduced model was saved.*the disk is full$' error; then
  echo "the error doesn't say both that the model was saved and what went wrong"
  exit 1
fi

# A link is another name for the input, so it mustn't be written either.
ln -s full.sfp link.sfp
cp full.sfp original.sfp
code=0
"$PROGRAM" fold full.sfp link.sfp 2> error || code=$?
test "$code" = 2
cmp full.sfp original.sfp

# Nor is a full model replaced when it isn't the input, by any of its names.
for name in full.sfp link.sfp /dev/fd/3; do
  code=0
  "$PROGRAM" fold shared.sfp $name > report 2> error 3<> full.sfp || code=$?
  test "$code" = 2
  grep -q 'holds confidential processes' error
  cmp full.sfp original.sfp
done

# Anything else is, by any of its names, and however large it is.
truncate -s 100M huge
for name in huge /dev/fd/3; do
  echo earlier > other
  "$PROGRAM" fold full.sfp $name > report 2> warnings 3<> other
done
cmp shared.sfp huge
cmp shared.sfp other

# However the output is named, it never shares a file or a pipe with the comparison or the warnings.
is_refused() {
  code=0
  bash -o pipefail -c "\"\$PROGRAM\" fold full.sfp $1" || code=$?
  refusal="footfold: the output can't be standard output or standard error"
  if test "$code" != 2 || test "$(cat mixed)" != "$refusal"; then
    echo "not refused: fold full.sfp $1"
    exit 1
  fi
}

for name in /dev/stdout /dev/fd/1 /dev/stderr; do
  is_refused "$name > mixed 2>&1"
  is_refused "$name 2>&1 | cat > mixed"
done
is_refused "/dev/stdout 2> mixed | cat"
is_refused "/dev/stderr 2> mixed > report"
is_refused "mixed 2> mixed > report"
is_refused "report 2> mixed > report"

# Nothing is mixed up if it's all thrown away.
"$PROGRAM" fold full.sfp /dev/null > /dev/null 2>&1
