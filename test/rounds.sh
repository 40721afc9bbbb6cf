#!/bin/sh
# Saves a record far larger than a real one, and carries it into a final on another river.
set -eu

# 1,000 crews race in 100 rounds, 8 to a heat. The rows are backward, as a spreadsheet might sort them.
crews=$(awk 'BEGIN { for (i = 0; i < 1000; i++) printf "%sc%d", (i ? "," : ""), i }')
awk 'BEGIN {
  print "heat,lane,crew,penalty"
  for (i = 0; i < 100000; i++)
    printf "%d,%d,c%d,%d.%03d\n", int(i / 8) + 1, i % 8 + 1, (i + int(i / 1000)) % 1000, i % 13, i % 997
}' > sorted.csv
{ head -n 1 sorted.csv; tail -n +2 sorted.csv | sort -r; } > rowed.csv

# Half of them race once more, and then six.
awk 'BEGIN { for (i = 0; i < 500; i++) printf "c%d%s", 2 * i, (i % 5 == 4 ? "\n" : ",") }' > heats.csv
echo c0,c1,c2,c3,c4,c999 > final.csv
draw() { "$PROGRAM" --length 2000 --lanes 6 --crews "$crews" "$@"; }
draw --seed 1 --schedule heats.csv --rowed rowed.csv --save next.csv > first
draw --seed 2 --schedule final.csv --rowed next.csv > second

# The rowed heats are kept, and each crew carries the total that it was last shown.
head -n 100001 next.csv | cmp - sorted.csv
[ "$(wc -l < next.csv)" -eq 100501 ]
awk '/^c[0-9]/ { print $1, $3 }' first > totals
awk '/^c[0-9]/ { print $1, $2 }' second | cmp - totals
[ "$(wc -l < totals)" -eq 1000 ]
[ "$(grep -c "not racing" second)" -eq 994 ]
grep -q "^12601 " second

# Dropping the new heats again gives the first report.
draw --seed 1 --schedule heats.csv --rowed next.csv --through 12500 | cmp - first
