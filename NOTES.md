# Notes

## Open questions
- **What is the tolerance?** The spec gives none. It's one figure for every loop, however long,
  3.0 mm unless `--tolerance` says otherwise. Crews often scale it by the root of the distance
  leveled, but the spec's measurements have no lengths.
- **What are "the remaining loops" once a measurement is removed?** They're the loops that the
  command would choose if that line were deleted. So two loops that shared the measurement merge,
  and the merged loop has to be within tolerance too.
- **Does "the remaining loops" cover separate networks?** Yes, all of the file. With a bad
  measurement in each of two networks, no single removal is enough, so there's no suspect. Nor is
  there with one on each side of a dangling link. The alternative is to judge each part by itself.
- **Should repeats be compared with each other?** Each is compared only with the first, as the
  spec's loop count requires. So readings of 0, +3 and −3 mm pass, though two are 6 mm apart, and
  the same readings fail with +3 first. The alternative is to judge their whole spread as well.
- **Are BM1 and bm1 one mark?** They're two, so a slip of case opens a loop, and its runs are shown
  as dangling. The same goes for letters of two alphabets that look alike. The alternative is to
  ignore case, which would merge marks that a crew meant to keep apart.
- **Should a line of only commas be passed over?** Spreadsheets can export them. It's refused by its
  number, in case it's a measurement that was wiped.
- **Does a survey ever have over 100 runs at one mark?** The layout isn't made for that: it takes
  many seconds, and marks begin to overlap. It would need a separate way to draw such a mark.

## Rules that must always hold
1. A loop's error is the exact sum of its measurements, in whole tenths of a millimeter, with the
   sign reversed for each one that's walked backward. Faultless measurements never show an error.
2. The loops are closed, independent and as short as they can be, and there are as many as
   measurements minus marks plus separate networks.
3. A run is marked as dangling exactly when no loop at all could check it.
4. When a loop is out of tolerance, a measurement is a suspect exactly when deleting its line and
   running the command again would leave every loop within tolerance.
5. Suspects that the loops can't tell apart are always shown together.
6. The picture leaves nothing out: it has every mark, every run and every loop's error. Each
   arrowhead points the way its run was measured, and each highlight, badge, name and error is at
   the run, mark or loop that it's about.
7. A line that can't be read exactly is refused by its number. It's never rounded or skipped.

## Other rules
- A loop's length is its number of runs. Among equally short loops, those made of earlier lines win,
  so repeats of a measurement are each compared with the first. Reordering the file can therefore
  change a verdict that's near the tolerance.
- Only the chosen loops are judged. A longer way around may add up to more than the tolerance.
- A loop is added up in the direction of its earliest line. An error equal to the tolerance passes.
- There are no suspects while every loop passes.
- The only link between two groups of loops is dangling too, since nothing checks it.
- Names that differ only in invisible characters, in the kind or number of spaces between words or
  at the ends, or in how an accent is encoded are one mark. It's shown as it was first spelled.
  Case matters: BM1 isn't bm1.
- A measurement from a mark to itself, a name that's blank or has a control character, and a file
  with no measurements are refused. Empty lines are passed over, but count in line numbers. A line
  of only spaces or commas is refused.
- A quoted cell may take several lines. But one that also has a number and a row's worth of commas
  is refused, since that's what two ditto marks make of the measurements between them.
- Routes and measurements read from left to right, even if their names are written right to left.
- A name is nearer to its own mark than to any other, and a badge is on its run, or else each has a
  line to it. No name, error or badge covers another, a mark or an arrowhead.
- Where loops overlap, the smaller is shaded on top. An error is written in, or points to, a part of
  its loop that's left showing. If there's no such part with room, it's on the other loop's shading.
- `--out` may not name the measurements' own file, or an exact copy, however they were read.
- The same input always gives the same picture.
