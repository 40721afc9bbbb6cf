#!/bin/sh
# Scratches 4,000 of 5,000 crews, and compares that with striking their names out by hand.
set -eu

# Prints the crews from $1 to $2 whose numbers meet the condition $3, with commas between them.
names() { seq "$1" "$2" | awk "$3"' { printf "%sc%d", (n++ ? "," : ""), $1 } END { print "" }'; }
stays='$1 % 50 >= 15 && $1 % 50 < 25'

# Of every five heats, three lose all of their ten crews and two lose half.
for first in $(seq 0 10 4990); do
  names "$first" $((first + 9)) 1 >> heats.csv
  names "$first" $((first + 9)) "$stays" >> struck.csv
done

draw() { "$PROGRAM" --length 2000 --lanes 6 --seed 1 "$@"; }
draw --crews "$(names 0 4999 "$stays")" --schedule struck.csv --save by-hand.csv > by-hand
draw --crews "$(names 0 4999 1)" --scratch "$(names 0 4999 "!($stays)")" --schedule heats.csv \
  --save scratched.csv > scratched

cmp scratched by-hand
cmp scratched.csv by-hand.csv
[ "$(wc -l < scratched.csv)" -eq 1001 ]

# A terminal that sends Latin-1 scratches nobody.
status=0
draw --crews "$(printf 'M\366we,Avon')" --scratch "$(printf 'M\374we')" --heats 1 2> error || status=$?
[ "$status" -eq 2 ]
grep -q "isn't UTF-8" error
