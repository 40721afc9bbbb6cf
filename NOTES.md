# Notes

## Open questions
- **What is a penalty measured from?** SPEC.md doesn't say. It's the time lost to the fastest lane.
  So where crews race different numbers of heats, a crew with fewer heats tends to get slower lanes,
  since it's the totals that are evened out, and not the average for a heat.
- **Who races in a heat, if there are more crews than lanes?** The organizer says, in a schedule.
  The program never picks a crew's opponents, so a bare number of heats is then refused.
- **Which rotation is the simple one?** In heat 1, the crews take lanes 1, 2, 3 and so on, in the
  order that they're listed for the heat. Each later heat starts one lane further on, and wraps
  around. It goes through all the lanes, even if some are spare.

## Rules that must always hold
1. In every heat, each racing crew gets exactly one lane, and no lane gets two crews.
2. The spread of total penalties is never worse than that of a simple rotation through the lanes.
3. A crew's total is the sum of the penalties of the lanes that it's drawn in, and the spread is the
   largest total less the smallest.
4. A lane's penalty is the same however the crews are ordered.
5. The same seed and inputs produce the same draw.
6. No draw is made for a course with a lane that can't be rowed.
