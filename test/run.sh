#!/bin/sh
# Runs the built program, $PROGRAM, in an empty folder.
set -eu

"$PROGRAM" --help | grep -q usage

# Two runs with one seed print the same, and another seed prints something else.
draw() { "$PROGRAM" --length 2000 --lanes 6 --crews Avon,Cam,Dee,Exe,Fal --heats 4 --seed "$1"; }
draw 7 > first
draw 7 > second
draw 8 > other
cmp first second
if cmp -s first other; then
  echo "the seed made no difference"
  exit 1
fi

# A report that can't be written isn't taken for a finished draw.
if [ -w /dev/full ]; then
  status=0
  draw 7 > /dev/full 2> error || status=$?
  [ "$status" -eq 3 ]
  grep -q "the output is incomplete" error
fi
