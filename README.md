# fairlanes

Draws lanes for a rowing regatta so that an uneven current costs each crew about the same. It works
out how much time each lane loses to the fastest, and then matches crews to lanes, heat by heat, so
that their total penalties even out.

Build it with `stet build -o fairlanes`, and run it:

    $ ./fairlanes --length 2000 --lanes 4 --crews Avon,Cam,Dee,Exe --heats 3 --seed 2
    Lane  Time (s)  Penalty (s)
       1   373.427        0.000
       2   376.031        2.604
       3   375.775        2.348
       4   375.077        1.650

    Heat  Lane 1  Lane 2  Lane 3  Lane 4
       1  Avon    Dee     Exe     Cam
       2  Exe     Avon    Dee     Cam
       3  Dee     Exe     Avon    Cam

    Crew  Total penalty (s)
    Avon              4.952  unluckiest
    Cam               4.950  luckiest
    Dee               4.952  unluckiest
    Exe               4.952  unluckiest

    Spread: 0.002 s (a simple rotation gives 2.604 s)

`--length` is in whole meters, and `--speed` is a boat's speed in still water, 5 m/s by default. A
`-` in the draw is an empty lane. It exits with 2 if the input is refused, and with 3 if the report
couldn't be written. If its reader stops early, as `head` does, it may end quietly with 141.

In a simple rotation, heat 1's crews take lanes 1, 2, 3 and so on, in the order that they're listed
for the heat. Each later heat starts one lane further on, and wraps around. There are two: one goes
through all the lanes, and the other through just as many as the largest heat has crews. The last
line gives the smaller of their spreads.

## Your own heats and readings
With `--heats N`, every crew races in every heat. Otherwise, `--schedule` names a CSV file with a
row of crews for each heat, and no header.

`--seed` makes up a plausible river. For a real one, `--readings` names a CSV file of measurements:

| Column | What it holds |
|-|-|
| `lane` | the lane, counting from 1 |
| `distance` | meters from the start |
| `along` | the current toward the finish, in m/s. It's negative if crews row against it |
| `across` | the cross current toward the higher lanes, in m/s. It's 0 if it's blank or left out |

The current is taken to change evenly between readings, and between measured lanes. Past the last
reading or the last measured lane, it stays the same.

    printf '%s\n' Avon,Cam,Dee Exe,Fal,Ouse Avon,Exe,Fal Cam,Dee,Ouse > heats.csv
    printf '%s\n' lane,distance,along 1,0,0.10 1,1000,0.20 3,0,0.30 3,1000,0.25 > river.csv
    ./fairlanes --length 1000 --lanes 3 --crews Avon,Cam,Dee,Exe,Fal,Ouse \
      --schedule heats.csv --readings river.csv

## What's proved
These hold for any run that finishes. That a run does finish, without a panic, isn't proved.

**The draw**
- In every heat, each racing crew gets exactly one lane, and no lane gets two crews.
- The spread is never worse than that of either simple rotation.
- A rotation with no spread is itself the draw. If both have none, it's the one through all the
  lanes.
- When every crew races in every heat, and the number of heats is a multiple of the number of crews,
  the spread is 0, however many lanes are spare.
- Each heat's matching gives the least spread possible, given the other heats. So no one heat of the
  finished draw can be redrawn to make the spread smaller. Redrawing several at once may do better.
- A crew's total is the sum of its lanes' penalties, and the spread is the largest total less the
  smallest.

**The lanes**
- Given the lanes' times, a lane's penalty is the time that it loses to the fastest.
- The lanes' times and penalties depend only on the course, the boat's speed, and the seed or the
  readings. The crews, their order and the heats make no difference.
- No draw is made unless the boat can hold its lane and make headway at every half meter of every
  lane, and level with each reading that was found for that lane. A current is only called too
  strong for a lane where it can't. The proof takes the current at each point as given. Finding a
  lane's readings, and that the water between those points can then be rowed too, is only tested.
- At those points, no boat gets through a head or cross current that's faster than it is. That's
  proved for boats of 0.001 to 1,000 m/s and currents up to 1,000 m/s, to within a billionth of a m/s.

**The report**
- The tables' cells have each lane's time and penalty, each racing crew's name in its lane and no
  other, a `-` in just the empty lanes, and each crew's total, with the luckiest and unluckiest
  marked. The proof stops at the cells, which a library then lines up.
- No two crews' names are printed as the same text, and none as a `-` or an empty cell. That names
  which differ only in spaces or invisible characters are refused too is only tested.
- The last line's figures are that draw's spread and the smaller of the two rotations' spreads.
- Apart from `--help`, a run that exits with 0 prints that report and nothing else. If the input is
  refused, no part of a report is printed.
- The same schedule, course, speed and current always give the same report. The program never reads
  the clock or the system's random numbers.

## What's only tested
- Reading the options, the crews' names and the two kinds of file.
- The current that a seed or the readings give at each point, and the lanes' times.
- That valid input is accepted, and that a lane is only refused as too slow if it takes over 49 days.
- That the tables are lined up, and that a seed's draw stays the same from one version to the next.
- How near the whole search comes to the best draw. It finds the best one in the cases tested, which
  are up to four crews in three heats, and 16 regattas of 12 crews on 6 lanes in two or three rounds.
  Another 24, of 6 to 24 crews, are held to the spreads that it reaches today. It can miss the best
  draw, most often with lanes to spare.

## What's checked as it runs
- The options' ranges, and that a reading's numbers are finite. Bad input is refused.
- Indexes and integer arithmetic. A slip there stops the run, and doesn't print a wrong draw.
