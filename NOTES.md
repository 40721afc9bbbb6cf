# Notes

## Rules that must always hold
1. In every heat, each racing crew gets exactly one lane, and no lane gets two crews.
2. A crew's total is the sum of its recorded penalties and those of the new lanes that it's drawn in.
   The spread is the largest total less the smallest, among the crews that are in a new heat.
3. The spread is never worse than that of either simple rotation of the new heats, on top of what's
   carried, and no one new heat can be redrawn to make it smaller.
4. When every new heat has the same number of crews, K, and every racing crew is in the same number
   of new heats, a multiple of K, the spread is no larger than they carried in, which is 0 if nothing
   was rowed. That holds with lanes spare, after scratching, and in any order of rows or names.
5. A lane's penalty is the same however the crews are ordered.
6. The same seed and inputs produce the same draw.
7. No draw is made for a course with a lane that can't be rowed.
8. The printed tables show the draw, and the last line has its spread and the fairer rotation's.
9. A rowed heat never changes, and what one run saves the next carries to the millisecond.
10. `--save` never overwrites, and doesn't change the report. A refused run writes nothing. If the
    record can't be written whole, the run exits with 3, leaves no file and prints no report. If it's
    the report that can't be printed, the record stays, and the message says so. A run that's killed
    while it saves never leaves part of a record at the path. It may leave an empty file there, which
    `--rowed` refuses, and a hidden file beside it that holds part of one.
11. A crew is scratched only by its own name, and the order of the names in `--scratch` makes no
    difference, even to a refusal. No scratched crew is given a lane, and every other crew races in
    just the heats that it was down for.
12. Blank rows and unnamed empty columns in the readings never change a report.

## Other rules
### The river
- All crews row at the same speed, down the middle of lanes that are 13.5 m wide. They steer into a
  cross current to hold their lane, which slows them whichever side it comes from. A lane's time is
  rounded to a millisecond.
- A lane can't be rowed if the boat can't both hold it and make headway at one of its half meters, or
  level with a reading that its current comes from. The refusal gives the place to the nearest meter.
- A seed's river flows toward the finish at about 0.3 m/s, and is the same for any length or number
  of lanes. The seed only picks the river: the search itself is the same on every run.

### The draw
- It's the totals that are evened out, so a crew with fewer heats tends to get slower lanes.
- Any lane may be left empty, even one between two crews, if that's fairer.
- Listing the crews in another order may change who gets which lanes.
- The program never picks a crew's opponents. With `--heats`, every crew that isn't scratched races
  in every new heat, whoever has rowed, and the run is refused if they outnumber the lanes.

### The input
- An option that's given twice is refused, so that no crews or readings are silently left out.
- Names are compared as they're printed, without regard to case, extra spaces or invisible
  characters. So names that are printed alike count as one name, even if they differ in a control
  character, which is printed as U+FFFD. Both can't be entered, and either scratches the crew. Letters
  that only look alike, such as a Latin and a Cyrillic A, make different names. A name can't contain a
  comma. One that's blank or repeated is refused, and so is `-`, which stands for an empty lane.
- A schedule's blank cells and rows are passed over. It's refused if a heat has an unknown crew, a
  crew twice or more crews than lanes, if it has no heats, or if a crew is in no heat, rowed or new. A
  refusal calls a heat by the number that the report would give it. These checks come after
  scratching, so a scratched crew may be twice in one heat, but `--crews` and the record are checked
  with the scratched crews in them.
- Readings are refused if there are none, if a column is unknown or repeated, if a row lacks its lane,
  distance or `along`, if a cell under no column's name is filled, or if two are at the same point. A
  refusal's line number counts the blank rows. Readings beyond the course's ends or its last lane are
  accepted, so one survey serves a smaller course.
- There's no limit on length, lanes, crews or heats but time and memory. Every meter of a lane is
  worked out before it's refused as too slow, so an absurd length can run for hours. A run that
  exhausts memory exits with 102.

### The record
- A record's columns may be in any order or case, and spaces around a cell don't count. A repeated
  column is refused, and so is a cell under no column's name, unless it's blank.
- A recorded penalty goes by its value, so 1.2500 is read as 1.250, and 1.2501 is refused. A heat or
  lane is written without a decimal point, and none is numbered above 9,223,372,036,854,775,807.
- With `--through`, new heats are numbered on from the highest heat that's kept, which may be below
  its number, and a crew that's only in dropped heats hasn't rowed. Any mistake in a dropped heat but
  an unknown crew refuses the record.
- A saved record spells every name just as it is in `--crews`, in the rowed heats too. So it has no
  direction marks but those typed there, and a spreadsheet may take a name that begins with `=` for a
  formula. Its lines end in LF.
