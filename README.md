# fairlanes

fairlanes draws the lanes for a rowing regatta so that an uneven current costs each crew about the
same. It's a command for the regatta's organizer. It works out each lane's *penalty*, which is the
time that it loses to the fastest lane. It then gives the crews their lanes, heat by heat, so that
their total penalties even out.

## Making a draw
Build the program with `stet build -o fairlanes`. Then give it the course's length in whole meters,
the number of lanes, the crews, the number of heats, and a seed from which it makes up a river:

    $ ./fairlanes --length 2000 --lanes 4 --crews Avon,Cam,Dee,Exe --heats 3 --seed 2
    Lane  Time (s)  Penalty (s)
       1   373.427        0.000
       2   376.031        2.604
       3   375.775        2.348
       4   375.077        1.650

    Heat  Lane 1  Lane 2  Lane 3  Lane 4
       1  Avon    Dee     Exe     Cam
       2  Exe     Avon    Dee     Cam
       3  Dee     Exe     Avon    Cam

    Crew  Total penalty (s)
    Avon              4.952  unluckiest
    Cam               4.950  luckiest
    Dee               4.952  unluckiest
    Exe               4.952  unluckiest

    Spread: 0.002 s (a simple rotation gives 2.604 s)

The report shows what each lane costs, who rows where, and what each crew loses in all. A `-` in the
draw is an empty lane. The *spread* is the gap between the luckiest crew's total and the unluckiest
crew's, and the last line compares it with simply rotating the crews through the lanes.

The boats row at 5 m/s in still water, unless you give another `--speed`.

## Your own heats and readings
With `--heats N`, every crew races in every heat. Otherwise, `--schedule` names a CSV file with a
row of crews for each heat, and no header.

`--seed` makes up a plausible river. For a real one, `--readings` names a CSV file of measurements:

| Column | What it holds |
|-|-|
| `lane` | the lane, counting from 1 |
| `distance` | meters from the start |
| `along` | the current toward the finish, in m/s. It's negative if crews row against it |
| `across` | the cross current toward the higher lanes, in m/s. It's 0 if it's blank or left out |

Blank rows are passed over, before the header too, and so are blank cells under no column's name. A
row may stop before its `across` cell.

The current is taken to change evenly between readings, and between measured lanes. Past the last
reading or the last measured lane, it stays the same.

    printf '%s\n' Avon,Cam,Dee Exe,Fal,Ouse Avon,Exe,Fal Cam,Dee,Ouse > heats.csv
    printf '%s\n' lane,distance,along 1,0,0.10 1,1000,0.20 3,0,0.30 3,1000,0.25 > river.csv
    ./fairlanes --length 1000 --lanes 3 --crews Avon,Cam,Dee,Exe,Fal,Ouse \
      --schedule heats.csv --readings river.csv

## Round by round
`--save` also writes a record of the draw, to a path that mustn't exist yet. `--rowed` reads one,
and the draw then evens out what each crew carries from it plus its new lanes' penalties. A new
record has the rowed heats too, so each round needs just the last one's file.

    crews=Avon,Cam,Dee,Exe,Fal,Ouse
    printf '%s\n' Avon,Cam,Dee Exe,Fal,Ouse > heats.csv
    ./fairlanes --length 2000 --lanes 4 --crews $crews --schedule heats.csv --seed 2 \
      --save round1.csv
    echo Avon,Cam,Fal,Ouse > final.csv
    ./fairlanes --length 2000 --lanes 4 --crews $crews --schedule final.csv --seed 3 \
      --rowed round1.csv

`--crews` has every crew that has rowed or is in a new heat. A crew with a bye joins `--crews` in the
round that it first races, carrying 0. Before that it's refused, in case it was left out by mistake.

`--heats` or `--schedule` gives just the new heats. They're numbered on from the highest rowed heat,
and the simple rotations go by those numbers, so heat 3 starts two lanes on. The crew table gains a
`Carried (s)` column. A crew that's in no new heat is marked `not racing`, and counts toward no
spread. A round is drawn without regard to later ones, so rounds that are known in advance can come
out fairer if they're drawn together.

If the river changes partway through a draw, `--through N` says that only the record's heats up to N
were rowed. Later ones are dropped, and their crews needn't be in `--crews`.

A record is CSV with a row for each crew in each heat. You can correct it in a spreadsheet: rows may
be in any order, heat numbers may skip, and blank rows are passed over.

| Column | What it holds |
|-|-|
| `heat` | the heat, counting from 1 |
| `lane` | the lane, counting from 1. It needn't be on today's course |
| `crew` | one of `--crews`. A heat can't have a crew or a lane twice |
| `penalty` | seconds, from 0 to 4294967.295, with up to three decimals |

## When a crew withdraws
`--scratch` names the crews that have withdrawn, with commas between them. Leave them in `--crews`
and in your files. The names match as in a schedule, and one that's blank, is there twice or isn't in
`--crews` is refused.

    ./fairlanes --length 2000 --lanes 3 --crews Avon,Cam,Dee,Exe --heats 3 --seed 2 --scratch Cam

The draw is made as if they were struck out of `--crews` and the schedule. They get no lane and no
line in the crew table, and count toward no spread. A heat's size is counted without them, and a crew
that's left alone still gets a lane. A heat that's left with nobody is passed over, so later heats
move up a number, and a run with no heat left is refused. A scratched crew needn't be in any heat, so
the same `--crews` and `--scratch` serve all day.

Heats that a crew rowed before it withdrew stay as they were, in a saved record and in the numbering.

## What's proved
These hold for every run that finishes. They start from the input as it was read, and from the current
and the lanes' times as they were worked out. A heat here is a new one, and not one already rowed.

- **Lanes.** In every heat, each racing crew gets exactly one lane, and no lane gets two crews.
- **Fairness.** The spread is never worse than either simple rotation's, and redrawing any one heat
  can't make it smaller. If every heat has K crews, and every racing crew is in the same number of
  heats, a multiple of K, the spread is no larger than they carried in. Without `--rowed`, that's 0.
- **Penalties.** A lane's penalty is the time that it loses to the fastest, whoever the crews are and
  however they're ordered. No draw is made unless the boat can row at every half meter of every lane.
- **The report.** Its tables and last line show that draw, its totals and its spread. No two crews
  are printed as the same text. The same input always gives the same report, and refused input gives
  none.
- **Scratching.** A scratched crew gets no lane, and every other crew races in just the heats that it
  was down for. The order of the names in `--scratch` doesn't change who is scratched.
- **The record.** Its rows are the rowed ones as they were read, and then the new draw's, and each
  racing crew's penalties add up to its total. It's saved only after a draw, and only to a path that
  was free when the save began. With `--save`, no report is printed until it's saved.

## What's only tested
- The options, the names and the three kinds of file are read correctly, and valid input is accepted.
  That includes which spellings count as one name, and which rows and cells count as blank.
- The current that a seed or the readings give is right, and so are the lanes' times. A reading that's
  too strong to row is found even if it lies between two half meters.
- A run finishes, and soon. Indexes and arithmetic are checked as it goes, so a slip there would stop
  it and not print a wrong draw.
- The draw is the best possible one in the small regattas that are tested. In larger ones the search
  often misses the best, sometimes by over a second.
- `--scratch` gives the report that striking the names out by hand does, and `--through` keeps all the
  heats up to its number.
- A saved record is in order and reads back exactly. A failing disk, a power cut or a second run never
  leaves part of one at its path.
- The tables line up in any script, and a seed's draw stays the same from one version to the next.

## Fine points
**Exit codes.** The program exits with 2 if the input is refused, and with 3 if the report or a record
couldn't be written. If its reader stops early, as `head` does, it may end quietly with 141. Names and
files that aren't in UTF-8 are refused.

**The simple rotations.** In a simple rotation, heat 1's crews take lanes 1, 2, 3 and so on, in the
order that they're listed for the heat. Each later heat starts one lane further on, and wraps around.
There are two: one goes through all the lanes, and the other through just as many as the largest heat
has crews. The last line gives the smaller of their spreads. A rotation with no spread is itself the
draw, and if both have none, it's the one through all the lanes.

**Direction marks.** In the tables, a right-to-left name has an invisible left-to-right mark (U+200E)
on each side, and so does a name with Arabic digits. No other cell is marked. The marks keep every
cell in its column, whether a viewer such as a browser takes each line as left-to-right or goes by its
first letter. A name that's copied with its marks still matches its crew.

**The timing's limits.** A lane's time comes from the current at every half meter, and not from what
lies between. So it can be a few milliseconds out where the current changes sharply, and far more
where it nearly stops the boat. On 2,000 m of still water with readings of 0, -4.99 and 0 m/s at 990,
1,000 and 1,010 m, it's 444.289 s, where the exact time is 420.908 s. A lane that takes over
4,294,967.295 s, which is between 49 and 50 days, is refused.

**Saving.** If another program puts a file at the `--save` path while the record is being saved, that
file can be lost.
