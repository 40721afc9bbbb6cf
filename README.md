# fairlanes

Draws lanes for a rowing regatta so that an uneven current costs each crew about the same. It works
out how much time each lane loses to the fastest, and then matches crews to lanes, heat by heat, so
that their total penalties even out.

Build it with `stet build -o fairlanes`, and run it:

    $ ./fairlanes --length 2000 --lanes 4 --crews Avon,Cam,Dee,Exe --heats 3 --seed 2
    Lane  Time (s)  Penalty (s)
       1   373.427        0.000
       2   376.031        2.604
       3   375.775        2.348
       4   375.077        1.650

    Heat  Lane 1  Lane 2  Lane 3  Lane 4
       1  Avon    Dee     Exe     Cam
       2  Exe     Avon    Dee     Cam
       3  Dee     Exe     Avon    Cam

    Crew  Total penalty (s)
    Avon              4.952  unluckiest
    Cam               4.950  luckiest
    Dee               4.952  unluckiest
    Exe               4.952  unluckiest

    Spread: 0.002 s (a simple rotation gives 2.604 s)

`--length` is in whole meters, and `--speed` is a boat's speed in still water, 5 m/s by default. A
`-` in the draw is an empty lane. It exits with 2 if the input is refused, and with 3 if the output
couldn't be written.

In a simple rotation, heat 1's crews take lanes 1, 2, 3 and so on, in the order that they're listed
for the heat. Each later heat starts one lane further on, and wraps around. There are two: one goes
through all the lanes, and the other through just as many as the largest heat has crews. The last
line gives the smaller of their spreads.

## Your own heats and readings
With `--heats N`, every crew races in every heat. Otherwise, `--schedule` names a CSV file with a
row of crews for each heat, and no header.

`--seed` makes up a plausible river. For a real one, `--readings` names a CSV file of measurements:

| Column | What it holds |
|-|-|
| `lane` | the lane, counting from 1 |
| `distance` | meters from the start |
| `along` | the current toward the finish, in m/s. It's negative if crews row against it |
| `across` | the cross current toward the higher lanes, in m/s. It's 0 if it's blank or left out |

The current is taken to change evenly between readings, and between measured lanes. Past the last
reading or the last measured lane, it stays the same.

    printf '%s\n' Avon,Cam,Dee Exe,Fal,Ouse Avon,Exe,Fal Cam,Dee,Ouse > heats.csv
    printf '%s\n' lane,distance,along 1,0,0.10 1,1000,0.20 3,0,0.30 3,1000,0.25 > river.csv
    ./fairlanes --length 1000 --lanes 3 --crews Avon,Cam,Dee,Exe,Fal,Ouse \
      --schedule heats.csv --readings river.csv

## What's proved
- In every heat, each racing crew gets exactly one lane, and no lane gets two crews.
- The spread is never worse than that of either simple rotation.
- A rotation with no spread is itself the draw. If both have none, it's the one through all the
  lanes.
- When every crew races in every heat, and the number of heats is a multiple of the number of crews,
  the spread is 0, however many lanes are spare.
- A crew's total is the sum of its lanes' penalties, and the spread is the largest total less the
  smallest.
- Given the lanes' times, a lane's penalty is the time that it loses to the fastest.
- The program never reads the clock or the system's random numbers.

## What's only tested
- Reading the options and the files, and laying out the report.
- The lanes' times, and that a lane that can't be rowed is refused.
- That the order of the crews doesn't change a lane's penalty, and that a seed repeats its draw.
- That each heat's matching gives the least spread possible, given the other heats. The whole draw
  comes from a search, which finds the best draw in the small cases tested, but may miss it in others.
