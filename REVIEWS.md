# Reviews

## 2027-01-07, of 5d7a947
**No bug found.**

### What was tried
- 4,500 runs in generated three-round regattas, mixing `--scratch`, `--rowed`, `--through` and
  `--save`, against a separate model. The lanes' times, heats, totals, rotations, records and
  refusals all agreed, and reversing `--scratch` changed nothing. In the 2,739 that were small enough
  to try every draw, the program found a best one.
- Odd names (quotes, line breaks, accents, invisible and wide characters), odd numbers, and files
  with a byte-order mark, CR endings, blank rows, repeated columns or the same content twice.
- Files through pipes and links, cut short and piped from the program itself. Twelve runs saving to
  one path at once, of which just one did, and runs killed while they saved.
- The limits on heat numbers, penalties, speeds and seeds. Up to 5,000 crews, 1,000 lanes, 100,001
  heats or 160 km, each of which took under 2 s.

### For the owner to decide
README.md or NOTES.md allows each of these or leaves it open, but they could hurt a user. The worst
are first. The course is 2,000 m, and river.csv has lanes 1 to 3 at 0.3, 0.25 and 0.18 m/s.

1. **A record that's cut short is carried without a warning.** Save `--lanes 3 --crews A,B,C
   --heats 2 --seed 2`, and drop the file's last four bytes, so that it ends in `2,3,B,2.`. B then
   carries 4.348 s, not 4.696 s. Lost rows and a header with no rows are accepted too, as is
   `--through 20` on a record of two heats. Should the report say which heats it carried?
2. **The search misses draws that an organizer could find by hand.** Let the heats `A,B,C,D,E,F` and
   `G,H,I,J,K,L` alternate for six rounds, with `--lanes 6 --seed 28`. The spread is 1.019 s, though
   giving each crew each lane once makes it 0, which the program does find if the rows are sorted.
   With 48 crews mixed afresh in each of six rounds, 0 is always possible too. It missed that on all
   20 seeds tried, by up to 2.876 s. Is beating the simple rotations enough?
3. **Evening out totals can make a race less fair.** With the heats `Avon,Cam` and `Avon,Dee` on
   river.csv, Avon gets the better lane by 5.148 s in both, since it races more often. And with
   `Avon,Cam`, `Dee,Exe` and `--scratch Cam`, Avon rows alone in lane 2 and carries 3.594 s that cost
   it nothing. That wins it the better lane in a final against Dee. Should a heat rowed alone count?
4. **A mistyped lane in the readings is accepted,** since readings may lie beyond the course. With
   `33` for `3` in river.csv, lane 3's penalty is 3.758 s, not 8.742 s. Should that get a warning?
5. **A scratched crew's rowed heats stay in a saved record,** which is NOTES.md's open question. If
   Cam alone rowed heat 2, `--scratch Cam` keeps that row, and the next heat is 3. Striking Cam out of
   the record by hand would make it 2, and the simple rotations go by that number.
6. **A save that's killed or stopped with Ctrl-C leaves files behind.** The empty file blocks the same
   command until it's removed. A hidden file beside it may hold part of the record, so NOTES.md's
   "never part of a record" is only true of the `--save` path itself. Also, a file that another
   program renames onto that path during the save is overwritten, and the run exits with 0.
7. **Names are taken as they're typed.** `=1+1` is saved as it is, for a spreadsheet to take as a
   formula. `Avon` with a Latin A and with a Cyrillic one are two crews that look the same.
8. **Readings are read more strictly than the other files.** A spreadsheet's blank row (`,,`), an
   unnamed empty column, or a row that stops before its `across` cell refuses the file.
9. **Extreme input behaves as documented.** README.md's current that nearly stops the boat does give
   444.289 s. A 20,000 km lane takes 7 s, and an absurd `--heats` exits with 102.

## 2027-01-07, second review, of d328128
**No bug found.** This one looked where the first didn't, and its nine points still stand.

### What was tried
- Seeds: 1,104 of them each gave different lane times, with lanes averaging 0.15 to 0.44 m/s. Adding
  lanes left the others' times alone. Over two heats, no place in `--crews` was clearly luckier.
- Order: 150 regattas, each listed in four orders. The lanes' times never changed.
- Readings: 60 ragged surveys with cross currents, against a finer integral, agreed to within 8 ms.
  Also units, decimal commas, `NA`, semicolons and UTF-16, and each kind of file in another's place.
- Names: 3,000 random pairs made of quotes, controls and marks. All 2,071 that were accepted came
  back through a saved record and a quoted schedule. Also right-to-left names and bytes that aren't
  UTF-8.
- Output: closed, full and non-blocking, a limit on file size, and 15 odd `--save` paths.
- Time: 360 schedules of fixed, mixed and ragged heats, with and without spare lanes. Up to 400 crews
  on 10 lanes took under 0.3 s. The slowest, 2,000 crews for 41 rounds on 60 lanes, took 29 s.

### For the owner to decide
The worst are first. The course and river.csv are as above.

1. **Hebrew or Arabic names can be shown under the wrong lanes.** With `--lanes 3 --heats 1` on
   river.csv, and the three names below as `--crews`, the first crew is drawn in lane 1 and the last
   in lane 3. Laid out by Unicode's rules for right-to-left text, as in a browser and some terminals,
   those two change places under the headings. The carried and total figures change places too. I
   saw that through the FriBidi library, and not on a screen. The report's bytes and the record are
   right, so I haven't called it a bug. Should the tables keep such names in their columns?

       ירדן,ירקון,קישון

2. **A small heat can get unequal lanes while equal ones are free.** Take four lanes at 0.3, 0.3, 0.25
   and 0.18 m/s, and the heats `Avon,Cam,Dee,Exe` and `Fal,Ouse`. Fal and Ouse get lanes 2 and 3, so
   Ouse loses 3.594 s in their only race. Lanes 1 and 2 would make that race level, and the spread is
   8.742 s either way. Should a level race break such a tie?
3. **A missing reading can make a lane look slow, without a warning.** Let all three lanes be 0.1 m/s
   at each end and 0.4 m/s at 1,000 m, and leave out lane 2's middle reading. Lane 2 gets a penalty of
   11.101 s, since its neighbors' readings aren't used. A file that's cut short after lane 1 reports
   a spread of 0, and readings in cm/s are accepted, though 2,000 m then takes 57 s.
4. **A crew with a bye can't be in `--crews` yet.** README.md says that round by round it's "still the
   whole entry list". But `--crews Avon,Cam,Dee` with the first round `Avon,Cam` is refused, since Dee
   "isn't in any heat", as NOTES.md says. Leaving Dee out until it races works.
5. **Whoever lists the crews can choose their lanes.** With one heat on a full course, `--crews A,B,C`
   got lanes 1, 2 and 3 on each seed tried, and `C,B,A` the reverse. The order can change the spread
   too, which it did in 4 of the 150 regattas, by up to 0.666 s. Should ties be drawn by lot?
6. **Names that aren't UTF-8 can match the wrong crew.** Typed in Latin-1, `--scratch Müwe` scratches
   `Möwe`, since both are printed as `M�we`. A record saved with that name is refused once the name
   is typed in UTF-8. Should such a name be refused at once, as a schedule in Latin-1 is?
7. **Some schedules that look right are refused,** each with a clear message: `St Ann’s` for
   `St Ann's`, the Turkish `IŞIK` for `Işık`, an unquoted `Avon "A"`, and a `-` for an empty place.
