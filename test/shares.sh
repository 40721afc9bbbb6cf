#!/bin/sh
# Draws 400 crews in 16 rounds, which can share the lanes equally, and carries that into 16 more.
set -eu

# Prints 16 rounds of heats of $1, mixed afresh in each. The first heat also lists a scratched crew.
rounds() {
  awk -v size="$1" 'BEGIN {
    srand(size)
    printf "gone,"
    for (i = 0; i < 400; i++) order[i] = i
    for (round = 0; round < 16; round++)
      for (i = 0; i < 400; i++) {
        pick = i + int(rand() * (400 - i))
        crew = order[pick]; order[pick] = order[i]; order[i] = crew
        printf "c%d%s", crew, (i % size == size - 1 ? "\n" : ",")
      }
  }'
}

crews=$(awk 'BEGIN { printf "gone"; for (i = 0; i < 400; i++) printf ",c%d", i }')
draw() { "$PROGRAM" --length 2000 --crews "$crews" --scratch gone --schedule heats.csv "$@"; }

for size in 2 4 8 16; do
  rounds "$size" > heats.csv
  draw --lanes "$size" --seed 1 --save "$size.csv" | grep -q "^Spread: 0.000 s"
  draw --lanes $((size + 2)) --seed 28 --rowed "$size.csv" | grep -q "^Spread: 0.000 s"
done
