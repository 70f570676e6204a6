# Notes

## Open questions
- **What is the tolerance?** The spec gives none. It's one figure for every loop, however long,
  3.0 mm unless `--tolerance` says otherwise. Crews often scale it by the root of the distance
  leveled, but the spec's measurements have no lengths.
- **What are "the remaining loops" once a measurement is removed?** They're the loops that the
  command would choose if that line were deleted. So two loops that shared the measurement merge,
  and the merged loop has to be within tolerance too.
- **Does "the remaining loops" cover separate networks?** Yes, all of the file. With a bad
  measurement in each of two networks, no single removal is enough, so there's no suspect.

## Rules that must always hold
1. A loop's error is the exact sum of its measurements, in whole tenths of a millimeter, with the
   sign reversed for each one that's walked backward. Faultless measurements never show an error.
2. The loops are closed, independent and as short as they can be, and there are as many as
   measurements minus marks plus separate networks.
3. A run is marked as dangling exactly when no loop at all could check it.
4. When a loop is out of tolerance, a measurement is a suspect exactly when deleting its line and
   running the command again would leave every loop within tolerance.
5. Suspects that the loops can't tell apart are always shown together.
6. The picture leaves nothing out: it has every mark, every run and every loop's error.
7. A line that can't be read exactly is refused by its number. It's never rounded or skipped.
