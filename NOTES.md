# Notes
README.md explains the words that are used here, and gives the limits.

## Rules that must always hold
1. A loop's error is the exact sum of its measurements, in whole tenths of a millimeter, with the
   sign reversed for each one that's walked backward. Faultless measurements never show an error.
2. The loops are closed, independent and as short as they can be, and there are as many as
   measurements minus marks plus separate networks.
3. A loop passes exactly when its error is within its own allowance, equal included. No approximate
   root ever tips a verdict.
4. A run is marked as dangling exactly when no loop at all could check it.
5. A measurement is a suspect exactly when a loop fails, and deleting its line and running the
   command again with the same options would leave every loop passing.
6. Suspects that the loops can't tell apart are always shown together.
7. `--max-suspects` only shortens the lists of suspects, by whole groups. Those that are listed and
   the number left out add up to the verdict's count.
8. The picture leaves nothing out: it has every mark, every run and every loop's error. Each
   arrowhead points the way its run was measured, and each highlight, badge, name and error is at
   the run, mark or loop that it's about.
9. The sheet, the picture and the verdict always agree.
10. Every measurement in the file is judged, or the file is refused by a line's number. A line that
    can't be read exactly is never rounded or skipped. README.md's limits give the two kinds of
    damage that can't be told from a good file.
11. Saving a picture never destroys a file of measurements.
12. A mark's name comes out as it was first spelled. A name with U+FFFE or U+FFFF is accepted, and
    the sheet has it as spelled, but SVG can't hold them, so the picture has U+FFFD.

## Other rules
### Reading
- Empty lines are passed over, but count in line numbers. These are refused: a line of only spaces
  or commas, a blank name, a measurement from a mark to itself, and a file with no measurements.
- Names that differ only in invisible characters, in the kind or number of spaces between words or
  at the ends, or in how an accent is encoded are one mark. Case matters: BM1 isn't bm1.
- Besides README.md's rule for dittos, a row of several lines is refused if a cell with a line
  break, or each of two lines, has a number and as many commas as the header.
- Zeros at the end don't count as decimals, in a rise, a length, a tolerance or K: 0.2500 km is
  0.250. `--max-suspects` is a count, and takes no decimal point.

### Loops
- The shortest loops are those with the fewest runs. With `--per-root-km`, they're those with the
  least distance leveled, and then the fewest runs. Either way they're numbered most runs first.
- Among equally short loops, those made of earlier lines win, so repeats of a measurement are each
  compared with the first, unless lengths make another way shorter. Reordering the file can
  therefore change a verdict that's near the allowance.
- A loop is added up in the direction of its earliest line.

### Output
- The same input always gives the same picture.
- With `--sheet` and `--out`, the picture is saved first, so that a failed save prints no sheet.
- `--out` also spares a file whose header has the three columns but would be refused as input, as
  for a repeated column, a stray quote or CR line ends. A file that it can't read is left, with exit
  3.
- In the picture, routes and measurements read from left to right, even if their names are written
  right to left. The sheet adds nothing to a name.
- In the picture's lists, a line can end in place of a plain space inside a name.

### The chart
- With `--per-root-km`, a long loop can go around others. If a run is on more than two loops of
  three runs or more, the marks are placed as without the option, and the chosen loops shaded on
  them. L1 may then not be the loop that's laid out first.
- Loops that hang from one mark are drawn side by side, where there's room. They're narrowed to
  petals if circles wouldn't fit.
- A run keeps 14 pixels from the center of every mark that it doesn't join, and 10 from the middle
  of every other run that's a repeat, within README.md's limits. With no room for both, the marks
  come first. Runs are bent for this, so the largest loop may not stay an exact circle.
- A name is nearer to its own mark than to any other, or else has a leader to it. A badge is on its
  run, and has a leader only if the run has no room. No name, error or badge covers another, a mark
  or an arrowhead, and a leader keeps clear of other labels where there's room.
- Where loops overlap, the smaller is shaded on top. An error is written in, or points to, a part of
  its loop that's left showing. If there's no such part with room, it's on the other loop's shading.
