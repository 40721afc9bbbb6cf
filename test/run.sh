#!/bin/sh
# Runs the built program, $PROGRAM, in an empty folder.
set -eu

"$PROGRAM" --help | grep -q usage

# Two runs with one seed print the same, and another seed prints something else.
draw() { "$PROGRAM" --length 2000 --lanes 6 --crews Avon,Cam,Dee,Exe,Fal --heats 4 --seed "$1"; }
draw 7 > first
draw 7 > second
draw 8 > other
cmp first second
if cmp -s first other; then
  echo "the seed made no difference"
  exit 1
fi

# A report that can't be written isn't taken for a finished draw.
if [ -w /dev/full ]; then
  status=0
  draw 7 > /dev/full 2> error || status=$?
  [ "$status" -eq 3 ]
  grep -q "the output is incomplete" error
fi

# A record is saved whole and only under a new name, or else there's no file and no report.
save() {
  status=0
  "$PROGRAM" --length 100 --lanes 2 --crews A,B --heats 2000 --seed 7 --save "$1" 2> error \
    || status=$?
}
mkdir saved saved/folder
ln -s nowhere saved/link
save saved/record.csv > report
[ "$status" -eq 0 ]
[ "$(wc -l < saved/record.csv)" -eq 4001 ]

for taken in saved/record.csv saved/folder saved/folder/ saved/link /dev/null; do
  save "$taken" > report
  [ "$status" -eq 2 ]
  [ ! -s report ]
  grep -q "$taken already exists" error
done

save missing/record.csv > report
[ "$status" -eq 3 ]
[ ! -s report ]

(ulimit -f 8; save saved/too-large.csv > report; [ "$status" -eq 3 ])
[ ! -s report ]

if [ -w /dev/full ]; then
  save saved/unprinted.csv > /dev/full
  [ "$status" -eq 3 ]
  grep -q "unprinted.csv was saved" error
  cmp saved/record.csv saved/unprinted.csv
  rm saved/unprinted.csv
fi
[ "$(ls -A saved | tr '\n' ' ')" = "folder link record.csv " ]
