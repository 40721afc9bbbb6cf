#!/bin/sh
# Draws a regatta far larger than a real one, and checks the rules on the printed report alone.
set -eu

# 1,000 crews race in four rounds, with different opponents in each, 7 to a heat in 8 lanes.
crews=$(awk 'BEGIN { for (i = 0; i < 1000; i++) printf "%sc%d", (i ? "," : ""), i }')
awk 'BEGIN {
  split("1 7 13 31", strides)
  for (round = 1; round <= 4; round++)
    for (i = 0; i < 1000; i++)
      printf "c%d%s", i * strides[round] % 1000, (i % 7 == 6 || i == 999 ? "\n" : ",")
}' > heats.csv
awk 'BEGIN {
  print "lane,distance,along,across"
  for (lane = 1; lane <= 8; lane++)
    for (at = 0; at <= 7000; at++)
      printf "%d,%d,%.3f,%.3f\n", lane, at, 0.1 * sin(lane + at / 3000), 0.05 * cos(at / 90)
}' > river.csv

"$PROGRAM" --length 7000 --lanes 8 --crews "$crews" --schedule heats.csv --readings river.csv > out

awk '
  function ms(seconds) { return int(seconds * 1000 + 0.5) }
  function expect(holds, rule) { if (!holds) { print "broken: " rule ": " $0; failed = 1 } }
  function spread(totals,    crew, low, high) {
    low = high = totals["c0"]
    for (crew in totals) {
      if (totals[crew] < low) low = totals[crew]
      if (totals[crew] > high) high = totals[crew]
    }
    return high - low
  }

  FILENAME == "heats.csv" { scheduled[++heat_count] = $0; next }
  /^(Lane|Heat|Crew) / { table = $1; next }
  /^Spread:/ { printed = ms($2); printed_rotation = ms($8); next }
  NF == 0 { next }
  table == "Lane" { penalty[$1] = ms($3) }
  table == "Heat" {
    heats_seen++
    size = split(scheduled[$1], entered, ",")
    taken = 0
    for (lane = 1; lane <= 8; lane++) {
      crew = $(lane + 1)
      if (crew != "-") { taken++; lanes_held[$1, crew]++; drawn[crew] += penalty[lane] }
    }
    expect(NF == 9 && taken == size, "only the racing crews have lanes")
    for (i = 1; i <= size; i++) {
      expect(lanes_held[$1, entered[i]] == 1, "each crew has one lane")
      full[entered[i]] += penalty[($1 + i - 2) % 8 + 1]
      narrow[entered[i]] += penalty[($1 + i - 2) % 7 + 1]
    }
  }
  table == "Crew" { crews_seen++; expect(ms($2) == drawn[$1], "a total adds up") }

  END {
    expect(heats_seen == heat_count && crews_seen == 1000, "every heat and crew is printed")
    expect(printed == spread(drawn), "the spread is right")
    to_beat = spread(narrow) < spread(full) ? spread(narrow) : spread(full)
    expect(printed_rotation == to_beat, "the spread of the fairer rotation is right")
    expect(printed < printed_rotation, "the draw beats both rotations")
    exit failed
  }
' heats.csv out
