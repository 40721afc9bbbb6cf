# Notes

## Open questions
- **Are two names the same if they differ only in a character that can't be printed?** The report
  shows each control character as U+FFFD, and a name that's copied from it has to match. So such names
  count as one: both can't be entered, and either scratches the crew (rule 14).

## Rules that must always hold
1. In every heat, each racing crew gets exactly one lane, and no lane gets two crews.
2. The spread of total penalties is never worse than that of either simple rotation of the new heats,
   on top of what's carried.
3. A crew's total is the sum of its recorded penalties and those of the new lanes that it's drawn in.
   The spread is the largest total less the smallest, among the crews that are in a new heat.
4. A lane's penalty is the same however the crews are ordered.
5. The same seed and inputs produce the same draw.
6. No draw is made for a course with a lane that can't be rowed.
7. When every new heat has the same number of crews, K, and every racing crew is in the same number
   of new heats, a multiple of K, the spread is no larger than they carried in, which is 0 if nothing
   was rowed. That holds with lanes spare, after scratching, and in any order of rows or names.
8. No one new heat can be redrawn to make the spread smaller.
9. The printed tables show the draw, and the last line has its spread and the fairer rotation's.
10. A rowed heat never changes, and what one run saves the next carries to the millisecond.
11. `--save` never overwrites, and doesn't change the report. A refused run writes nothing. If the
    record can't be written whole, the run exits with 3, leaves no file and prints no report.
12. No scratched crew is given a lane, and every other crew races in just the heats that it was down
    for.
13. The order of the names in `--scratch` makes no difference, even to a refusal.
14. A crew is scratched only by its own name.
15. Blank rows and unnamed empty columns in the readings never change a report.

## Other rules
- A penalty is the time lost to the fastest lane. So where crews race different numbers of heats, a
  crew with fewer heats tends to get slower lanes, since it's the totals that are evened out.
- The program never picks a crew's opponents, so a bare number of heats is refused if there are more
  crews than lanes after scratching.
- All crews row at the same speed, down the middle of lanes that are 13.5 m wide. They steer into a
  cross current to hold their lane, which slows them whichever side it comes from.
- A lane's time comes from the current at every half meter. A lane can't be rowed if the boat can't
  both hold it and make headway at one of those points, or level with a reading that its current
  comes from. The refusal gives the place to the nearest meter.
- A lane's time is rounded to a millisecond.
- A seed's river flows toward the finish at about 0.3 m/s, and is the same for any length or number
  of lanes. The seed only picks the river: the search itself is the same on every run.
- Any lane may be left empty, even one between two crews, if that's fairer.
- Listing the crews in another order may change who gets which lanes.
- An option that's given twice is refused, so that no crews or readings are silently left out.
- Names are compared as they're printed, without regard to case, extra spaces or invisible
  characters, and can't contain a comma. A blank or repeated name is refused, and so is `-`, which
  stands for an empty lane. Letters that only look alike, such as a Latin and a Cyrillic A, still
  make different names.
- Every cell keeps its column whether a viewer takes each line as left-to-right or goes by its first
  letter. A report with no right-to-left name or Arabic digits has no direction marks, and a record
  has none but those that were typed in `--crews`.
- A schedule is refused if a heat has an unknown crew, a crew twice or more crews than lanes, if it
  has no heats, or if a crew is in no heat, rowed or new. Blank cells and rows are passed over. A
  refusal calls a heat by the number that the report would give it.
- Those checks come after scratching, so a scratched crew may be in no heat, or twice in one. But
  `--crews` and the record are checked whole, with the scratched crews in them.
- With `--heats`, every crew that isn't scratched races in every new heat, whoever has rowed.
- New heats are numbered on from the highest heat that's kept, which may be below `--through`'s
  number. A crew that's only in dropped heats hasn't rowed.
- A heat that `--through` drops may have unknown crews, but any other mistake there refuses the record.
- A record's columns may be in any order or case, and spaces around a cell don't count. A repeated
  column is refused, and so is a cell under no column's name, unless it's blank.
- A recorded penalty goes by its value, so 1.2500 is read as 1.250, and 1.2501 is refused. A heat or
  lane is written without a decimal point, and none is numbered above 9,223,372,036,854,775,807.
- A saved record stays if its report then can't be printed, and the message says so.
- A run that's killed while it saves may leave an empty file, which `--rowed` refuses, but never part
  of a record.
- A saved record spells the rowed heats' crews as in `--crews` too, and its lines end in LF. Names
  are written as they are, so a spreadsheet may take one that begins with `=` for a formula.
- Readings are refused if there are none, if a column is unknown or repeated, if a row lacks its lane,
  distance or `along`, if a cell under no column's name is filled, or if two are at the same point. A
  refusal's line number counts the blank rows. Readings beyond the course's ends or its last lane are
  accepted, so one survey serves a smaller course.
- There's no limit on length, lanes, crews or heats but time and memory. Every meter of a lane is
  worked out before it's refused as too slow, so an absurd length can run for hours. A run that
  exhausts memory exits with 102.
