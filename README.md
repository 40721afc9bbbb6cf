# fairlanes

Draws lanes for a rowing regatta so that an uneven current costs each crew about the same. It works
out how much time each lane loses to the fastest, and then matches crews to lanes, heat by heat, so
that their total penalties even out.

Build it with `stet build -o fairlanes`, and run it:

    $ ./fairlanes --length 2000 --lanes 4 --crews Avon,Cam,Dee,Exe --heats 3 --seed 2
    Lane  Time (s)  Penalty (s)
       1   373.427        0.000
       2   376.031        2.604
       3   375.775        2.348
       4   375.077        1.650

    Heat  Lane 1  Lane 2  Lane 3  Lane 4
       1  Avon    Dee     Exe     Cam
       2  Exe     Avon    Dee     Cam
       3  Dee     Exe     Avon    Cam

    Crew  Total penalty (s)
    Avon              4.952  unluckiest
    Cam               4.950  luckiest
    Dee               4.952  unluckiest
    Exe               4.952  unluckiest

    Spread: 0.002 s (a simple rotation gives 2.604 s)

`--length` is in whole meters, and `--speed` is a boat's speed in still water, 5 m/s by default. A
`-` in the draw is an empty lane. Names and files have to be in UTF-8. It exits with 2 if the input
is refused, and with 3 if the report or a record couldn't be written. If its reader stops early, as
`head` does, it may end quietly with 141.

In a simple rotation, heat 1's crews take lanes 1, 2, 3 and so on, in the order that they're listed
for the heat. Each later heat starts one lane further on, and wraps around. There are two: one goes
through all the lanes, and the other through just as many as the largest heat has crews. The last
line gives the smaller of their spreads.

In the tables, a right-to-left name has an invisible left-to-right mark (U+200E) on each side, and so
does a name with Arabic digits. No other cell is marked. The marks keep every cell in its column,
whether a viewer such as a browser takes each line as left-to-right or goes by its first letter. A
name that's copied with its marks still matches its crew.

## Your own heats and readings
With `--heats N`, every crew races in every heat. Otherwise, `--schedule` names a CSV file with a
row of crews for each heat, and no header.

`--seed` makes up a plausible river. For a real one, `--readings` names a CSV file of measurements:

| Column | What it holds |
|-|-|
| `lane` | the lane, counting from 1 |
| `distance` | meters from the start |
| `along` | the current toward the finish, in m/s. It's negative if crews row against it |
| `across` | the cross current toward the higher lanes, in m/s. It's 0 if it's blank or left out |

Blank rows are passed over, before the header too, and so are blank cells under no column's name. A
row may stop before its `across` cell.

The current is taken to change evenly between readings, and between measured lanes. Past the last
reading or the last measured lane, it stays the same.

    printf '%s\n' Avon,Cam,Dee Exe,Fal,Ouse Avon,Exe,Fal Cam,Dee,Ouse > heats.csv
    printf '%s\n' lane,distance,along 1,0,0.10 1,1000,0.20 3,0,0.30 3,1000,0.25 > river.csv
    ./fairlanes --length 1000 --lanes 3 --crews Avon,Cam,Dee,Exe,Fal,Ouse \
      --schedule heats.csv --readings river.csv

A lane's time comes from the current at every half meter, and not from what lies between. So it can
be a few milliseconds out where the current changes sharply, and far more where it nearly stops the
boat. On 2,000 m of still water with readings of 0, -4.99 and 0 m/s at 990, 1,000 and 1,010 m, it's
444.289 s, where the exact time is 420.908 s. A lane that takes over 4,294,967.295 s, which is
between 49 and 50 days, is refused.

## Round by round
`--save` also writes a record of the draw, to a path that mustn't exist yet. `--rowed` reads one,
and the draw then evens out what each crew carries from it plus its new lanes' penalties. A new
record has the rowed heats too, so each round needs just the last one's file.

    crews=Avon,Cam,Dee,Exe,Fal,Ouse
    printf '%s\n' Avon,Cam,Dee Exe,Fal,Ouse > heats.csv
    ./fairlanes --length 2000 --lanes 4 --crews $crews --schedule heats.csv --seed 2 \
      --save round1.csv
    echo Avon,Cam,Fal,Ouse > final.csv
    ./fairlanes --length 2000 --lanes 4 --crews $crews --schedule final.csv --seed 3 \
      --rowed round1.csv

`--crews` has every crew that has rowed or is in a new heat. A crew with a bye joins `--crews` in the
round that it first races, carrying 0. Before that it's refused, in case it was left out by mistake.

`--heats` or `--schedule` gives just the new heats. They're numbered on from the highest rowed heat,
and the simple rotations go by those numbers, so heat 3 starts two lanes on. The crew table gains a
`Carried (s)` column. A crew that's in no new heat is marked `not racing`, and counts toward no
spread. A round is drawn without regard to later ones, so rounds that are known in advance can come
out fairer if they're drawn together.

If the river changes partway through a draw, `--through N` says that only the record's heats up to N
were rowed. Later ones are dropped, and their crews needn't be in `--crews`.

A record is CSV with a row for each crew in each heat. You can correct it in a spreadsheet: rows may
be in any order, heat numbers may skip, and blank rows are passed over.

| Column | What it holds |
|-|-|
| `heat` | the heat, counting from 1 |
| `lane` | the lane, counting from 1. It needn't be on today's course |
| `crew` | one of `--crews`. A heat can't have a crew or a lane twice |
| `penalty` | seconds, from 0 to 4294967.295, with up to three decimals |

## When a crew withdraws
`--scratch` names the crews that have withdrawn, with commas between them. Leave them in `--crews`
and in your files. The names match as in a schedule, and one that's blank, is there twice or isn't in
`--crews` is refused.

    ./fairlanes --length 2000 --lanes 3 --crews Avon,Cam,Dee,Exe --heats 3 --seed 2 --scratch Cam

The draw is made as if they were struck out of `--crews` and the schedule. They get no lane and no
line in the crew table, and count toward no spread. A heat's size is counted without them, and a crew
that's left alone still gets a lane. A heat that's left with nobody is passed over, so later heats
move up a number, and a run with no heat left is refused. A scratched crew needn't be in any heat, so
the same `--crews` and `--scratch` serve all day.

Heats that a crew rowed before it withdrew stay as they were, in a saved record and in the numbering.

## What's proved
These hold for any run that finishes, and they start from the input as it was read. It isn't proved
that the input is read correctly, that valid input is accepted, or that a run ends without a panic.

**The draw**

Here a heat is a new heat, and the spread is among the crews that are in one.
- In every heat, each racing crew gets exactly one lane, and no lane gets two crews.
- The spread is never worse than that of either simple rotation.
- A rotation with no spread is itself the draw. If both have none, it's the one through all the
  lanes.
- When every heat has the same number of crews, K, and every racing crew is in the same number of
  heats, a multiple of K, the spread is no larger than they carried in. Without `--rowed` that's 0,
  on a full course or with lanes spare. That such a draw is finished, and soon, is only tested.
- No one heat can be redrawn to make the spread smaller. Redrawing several at once may do better.
- A crew's total is its penalties in the record plus those of its new lanes. The spread is the
  largest total less the smallest.

**Scratching**

Which spellings count as the same name is only tested.
- No scratched crew is in a new heat or has a line in the crew table. Every other crew has a line.
- Every other crew races in just the heats that it was down for. With a schedule, the new heats are
  the rows that have anyone left, and both the rows and their crews keep their order.
- No draw is made if a name in `--scratch` is blank, repeated or missing from `--crews`, or if a name
  in either isn't UTF-8.
- The names scratch the same crews in any order. That a refusal's words are the same too is only
  tested.

**The record**

These are about a record's rows. Writing them as CSV and reading them back is only tested.
- A new record begins with the rowed heats' rows as they were read. Each row after those is for a new
  heat, and has a crew, the lane that it was drawn in and that lane's penalty.
- Each crew's penalties in the new record add up to its total, to the millisecond.
- No row after `--through`'s heat is kept. That all the others are kept is only tested.
- Nothing is written unless a draw was made, and with `--save` no report is printed unless the
  record was saved.
- The record only goes to a path that was free when the save began, and if the save fails, the
  program tries to remove it. A file that another program puts there during the save can be lost.

**The lanes**
- Given the lanes' times, a lane's penalty is the time that it loses to the fastest.
- The lanes' times and penalties depend only on the course, the boat's speed, and the seed or the
  readings. The crews, their order and the heats make no difference.
- No draw is made unless the boat can hold its lane and make headway at each point that's checked.
  Those are every half meter of every lane, and the points level with the lane's readings. Finding
  those readings, the current at each point, and that the water in between can be rowed are only
  tested.
- At those points, no boat gets through a head or cross current that's faster than it is. That's
  proved for boats of 0.001 to 1,000 m/s and currents up to 1,000 m/s, to within a billionth of a m/s.

**The report**
- The tables show each lane's time and penalty, each racing crew in its own lane and no other, and a
  `-` in just the empty lanes.
- Direction marks are all that's added to a table for right-to-left names. Where they go, and that the
  cells then keep their columns, is only tested.
- The crew table shows each crew's total, and with `--rowed` what it carries. It marks the luckiest,
  the unluckiest and those not racing.
- No two crews' names are printed as the same text, and none as a `-` or an empty cell. That names
  which differ only in spaces or invisible characters are refused too is only tested.
- The last line's figures are that draw's spread and the smaller of the two rotations' spreads.
- Apart from `--help`, a run that exits with 0 prints that report and nothing else. If the input is
  refused, no part of a report is printed.
- The same crews and heats, listed in the same order, always give the same report for the same
  record, course, speed and current. The program never reads the clock or the system's random
  numbers.

## What's only tested
- Reading the options, the crews' names and the three kinds of file. That includes that blank rows
  and unnamed empty columns in the readings change nothing.
- That `--scratch` gives the very report and new rows that striking the names out by hand does, and
  that a run with no heat left is refused.
- That a saved record is in order, has one row for each crew in each heat, and reads back exactly.
- What a failing disk, a power cut or a second run that saves to the same path leaves, and the exit
  codes for those.
- The current that a seed or the readings give at each point, and the lanes' times.
- That valid input is accepted, so that no good `--scratch` or rowable lane is refused by mistake.
- That the tables are lined up, and that a seed's draw stays the same from one version to the next.
- How near the whole search comes to the best draw. It finds the best one in the cases tested, which
  are up to four crews in three heats, and 16 regattas of 12 crews on 6 lanes in two or three rounds.
  Another 24, of 6 to 24 crews, are held to the spreads that it reaches today. It can miss the best
  draw, with or without lanes to spare. In larger regattas it often does, sometimes by over a second.

## What's checked as it runs
- The options' ranges, and that a reading's numbers are finite. Bad input is refused.
- Indexes and integer arithmetic. A slip there stops the run, and doesn't print a wrong draw.
