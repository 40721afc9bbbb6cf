# Notes

## Open questions
- **Does a full course also get a spread of 0 from whole cycles of heats?** The ticket on spare lanes
  says that rule 7 must hold, and also that a full course's report stays as it was. They clash where
  a schedule lists the same crews in differing orders, and the search misses 0, as it often does with
  seven crews or more. Rule 7 wins on just those inputs.
- **Should a lane's time follow the readings between the half meters?** It comes from the half meters
  alone, so it can be a few milliseconds out where the current changes sharply, and far more where it
  nearly stops the boat. On 2,000 m of still water with readings of 0, -4.99 and 0 m/s at 990, 1,000
  and 1,010 m, it's 444.289 s and should be 420.908 s. Integrating exactly would change some
  published draws.
- **Should the search try harder when lanes are spare?** Each heat's matching is the best given the
  others, but the whole draw may not be. Six crews in three heats on eight lanes of 2,000 m miss the
  best draw for five of seeds 1 to 10. Seed 1 gives 0.159 s, where 0.004 s is possible. A better
  search would change published draws.

## Rules that must always hold
1. In every heat, each racing crew gets exactly one lane, and no lane gets two crews.
2. The spread of total penalties is never worse than that of either simple rotation.
3. A crew's total is the sum of the penalties of the lanes that it's drawn in, and the spread is the
   largest total less the smallest.
4. A lane's penalty is the same however the crews are ordered.
5. The same seed and inputs produce the same draw.
6. No draw is made for a course with a lane that can't be rowed.
7. When every crew races in every heat, and the number of heats is a multiple of the number of
   crews, the spread is 0, however many lanes are spare and in whatever order a heat lists its crews.
8. No one heat can be redrawn to make the spread smaller.
9. The printed tables show the draw, and the last line has its spread and the fairer rotation's.

## Other rules
- A penalty is the time lost to the fastest lane. So where crews race different numbers of heats, a
  crew with fewer heats tends to get slower lanes, since it's the totals that are evened out.
- The program never picks a crew's opponents, so a bare number of heats is refused if there are more
  crews than lanes.
- All crews row at the same speed, down the middle of lanes that are 13.5 m wide. They steer into a
  cross current to hold their lane, which slows them whichever side it comes from.
- A lane's time comes from the current at every half meter. A lane can't be rowed if the boat can't
  both hold it and make headway at one of those points, or level with a reading that its current
  comes from. The refusal gives the place to the nearest meter.
- A lane's time is rounded to a millisecond, and one over 49 days is refused.
- A seed's river flows toward the finish at about 0.3 m/s, and is the same for any length or number
  of lanes. The seed only picks the river: the search itself is the same on every run.
- Any lane may be left empty, even one between two crews, if that's fairer.
- Listing the crews in another order may change who gets which lanes.
- An option that's given twice is refused, so that no crews or readings are silently left out.
- Names are compared as they're printed, without regard to case, extra spaces or invisible
  characters, and can't contain a comma. A blank or repeated name is refused, and so is `-`, which
  stands for an empty lane. Letters that only look alike, such as a Latin and a Cyrillic A, still
  make different names.
- A schedule is refused if a heat has an unknown crew, a crew twice or more crews than lanes, or if
  a crew is in no heat. Blank cells and rows are passed over.
- Readings are refused if there are none, if a column is unknown, or if two are at the same point.
  Those beyond the course's ends or its last lane are accepted, so one survey serves a smaller course.
- There's no limit on length, lanes, crews or heats but time and memory. Every meter of a lane is
  worked out before it's refused as too slow, so an absurd length can run for hours. A run that
  exhausts memory exits with 102.
