# Reviews

## 2027-01-07, of 5d7a947
**No bug found.**

### What was tried
- 4,500 runs in generated three-round regattas, mixing `--scratch`, `--rowed`, `--through` and
  `--save`, against a separate model. The lanes' times, heats, totals, rotations, records and
  refusals all agreed, and reversing `--scratch` changed nothing. In the 2,739 that were small enough
  to try every draw, the program found a best one.
- Odd names (quotes, line breaks, accents, invisible and wide characters), odd numbers, and files
  with a byte-order mark, CR endings, blank rows, repeated columns or the same content twice.
- Files through pipes and links, cut short and piped from the program itself. Twelve runs saving to
  one path at once, of which just one did, and runs killed while they saved.
- The limits on heat numbers, penalties, speeds and seeds. Up to 5,000 crews, 1,000 lanes, 100,001
  heats or 160 km, each of which took under 2 s.

### For the owner to decide
README.md or NOTES.md allows each of these or leaves it open, but they could hurt a user. The worst
are first. The course is 2,000 m, and river.csv has lanes 1 to 3 at 0.3, 0.25 and 0.18 m/s.

1. **A record that's cut short is carried without a warning.** Save `--lanes 3 --crews A,B,C
   --heats 2 --seed 2`, and drop the file's last four bytes, so that it ends in `2,3,B,2.`. B then
   carries 4.348 s, not 4.696 s. Lost rows and a header with no rows are accepted too, as is
   `--through 20` on a record of two heats. Should the report say which heats it carried?
2. **The search misses draws that an organizer could find by hand.** Let the heats `A,B,C,D,E,F` and
   `G,H,I,J,K,L` alternate for six rounds, with `--lanes 6 --seed 28`. The spread is 1.019 s, though
   giving each crew each lane once makes it 0, which the program does find if the rows are sorted.
   With 48 crews mixed afresh in each of six rounds, 0 is always possible too. It missed that on all
   20 seeds tried, by up to 2.876 s. Is beating the simple rotations enough?
3. **Evening out totals can make a race less fair.** With the heats `Avon,Cam` and `Avon,Dee` on
   river.csv, Avon gets the better lane by 5.148 s in both, since it races more often. And with
   `Avon,Cam`, `Dee,Exe` and `--scratch Cam`, Avon rows alone in lane 2 and carries 3.594 s that cost
   it nothing. That wins it the better lane in a final against Dee. Should a heat rowed alone count?
4. **A mistyped lane in the readings is accepted,** since readings may lie beyond the course. With
   `33` for `3` in river.csv, lane 3's penalty is 3.758 s, not 8.742 s. Should that get a warning?
5. **A scratched crew's rowed heats stay in a saved record,** which is NOTES.md's open question. If
   Cam alone rowed heat 2, `--scratch Cam` keeps that row, and the next heat is 3. Striking Cam out of
   the record by hand would make it 2, and the simple rotations go by that number.
6. **A save that's killed or stopped with Ctrl-C leaves files behind.** The empty file blocks the same
   command until it's removed. A hidden file beside it may hold part of the record, so NOTES.md's
   "never part of a record" is only true of the `--save` path itself. Also, a file that another
   program renames onto that path during the save is overwritten, and the run exits with 0.
7. **Names are taken as they're typed.** `=1+1` is saved as it is, for a spreadsheet to take as a
   formula. `Avon` with a Latin A and with a Cyrillic one are two crews that look the same.
8. **Readings are read more strictly than the other files.** A spreadsheet's blank row (`,,`), an
   unnamed empty column, or a row that stops before its `across` cell refuses the file.
9. **Extreme input behaves as documented.** README.md's current that nearly stops the boat does give
   444.289 s. A 20,000 km lane takes 7 s, and an absurd `--heats` exits with 102.
