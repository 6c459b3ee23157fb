#!/bin/sh
# Runs the built program, $PROGRAM, on the example model. It starts in an empty folder.
set -eu

example="$(dirname "$0")/../examples/bicycle.txt"

"$PROGRAM" pack "$example" full.sfp
"$PROGRAM" show full.sfp | grep -q 'Halvorsen frames'
