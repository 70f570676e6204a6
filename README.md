# Harbor Benchmark Loops

Draws a network of measured height differences as closed loops, in SVG. It labels how far each loop
fails to close, dots the dangling runs that nothing checks, and highlights the measurements whose
removal alone would bring the remaining loops within tolerance.

    stet build
    tmp/main examples/harbor.csv --out tmp/harbor.svg
    tmp/main --tolerance 15 < examples/harbor.csv > tmp/lenient.svg
    tmp/main examples/harbor.csv --sheet > tmp/closures.csv

The first run finds that line 9 is the bad one, and gives its verdict on standard error:

    2 of 8 loops are outside ±3.0 mm. 1 measurement is suspect. Nothing checks 3 dangling runs.

## Input
CSV with a header. `rise_m` is how much higher `to` is than `from`, in meters, with at most four
decimals. Other columns are ignored, and a pair of marks may be measured any number of times.

    from,to,rise_m
    Customs House,Church,6.6576
    Church,Rail Bridge,-3.8358

A quoted note may take several lines. But CSV reads a ditto mark (`"`) as the start of such a note,
which would swallow the measurements below it. So **a row that takes several lines is refused if it
has a ditto, and two of its lines have two or more commas each.** A ditto is any quote that stands
alone between commas or a line's ends, unless it closes a note at the start of a line. The refusal
names the row's first line. To keep such a note, don't begin it with a comma or a line break, or end
it with a comma.

A file that's cut short inside its last number can't be told from a whole one.

The sheet and the picture have the very characters of a mark's first spelling, less any spaces at
its ends. The only exceptions are U+FFFE and U+FFFF, which SVG can't hold, and the picture has as
U+FFFD. A name with a control character is refused, and invisible marks of writing direction, such
as U+200F, count as control characters.

`--tolerance` is how many millimeters a loop may be out in either direction, 3.0 by default.

`--per-root-km K` instead allows each loop K millimeters times the square root of its length in
kilometers, rounded down to a tenth. K is from 0.1 to 100, with at most one decimal. Each measurement
then needs a `length_km` above 0 and at most 50, with at most three decimals, and the shortest loops
are chosen by that length. `--tolerance`, only if it's given too, is the least allowance.

`--out` never replaces a file of measurements: an ordinary file whose header has the columns `from`,
`to` and `rise_m`, even if its later lines are bad. Any other file is replaced.

The exit code is 0 if the output was made, even with loops out of tolerance. It's 1 for a mistake
in the measurements, 2 for a wrong option, an unreadable file or an `--out` that's refused, and 3 if
the output can't be saved.

## The closure sheet
`--sheet` prints CSV in place of the picture, which `--out` still saves. It has each loop, then each
suspect by its badge, then each dangling run. A minus marks a line that's walked backward. Lengths
are empty without `--per-root-km`.

    item,status,error_mm,allowed_mm,length_km,lines,route
    L1,ok,5.0,6.0,2.250,2 3 -4,Quay > Church > Bridge > Quay
    L2,out,-2.0,0.8,0.040,5 6,Quay > Gauge > Quay
    S1,suspect,,,0.020,5,Quay > Gauge
    S1,suspect,,,0.020,6,Gauge > Quay
    ,dangling,,,0.005,7,Gauge > Staff

Beware that a spreadsheet may take a route that begins with `=`, `+`, `-` or `@` for a formula, so
import that column as text.

## A shorter list of suspects
`--max-suspects N`, from 1 to 1000, lists at most the first N suspect measurements, in the sheet and
beside the chart. If any are left out, the list ends with how many:

    S1,suspect,,,,2,Quay > Church
    ,unlisted,,,,,2 more suspects

Suspects that share a badge are never split up, so the list stops before a group that doesn't fit.
It can therefore have fewer than N, and has only the count if S1 alone has more than N. The chart
still highlights and badges every suspect, and the verdict counts them all.

## Reading the picture
Loops are numbered from L1, which has the most runs, and those out of tolerance are red. The list
beside the chart gives each loop's route and the file's lines that add up to its error, and with
`--per-root-km` its length and allowance. Suspects are yellow. Those that the loops can't tell apart
share a badge, such as S1, and are listed together. Hover over a run to see its measurement. The
chart shows connections, and isn't a map.

A run keeps clear of the dot of every mark that it doesn't join. At its middle, each repeat of a
measurement is a stroke of its own, outside any other's highlight. Runs are bent for this, and a
cramped network is drawn up to six times as large. Some surveys are too dense even then:
- A run can touch another mark's dot around a mark with over 200 runs, or in a tangle of over 1,000
  measurements between random marks.
- Repeats can merge in such a tangle too, or if a network is leveled over 60 times, or a lone pair
  of marks over 365 times.

These limits were found by trying surveys of each kind, and aren't guarantees.

## What's proved, and what isn't
The proofs start from the measurements once they're read, so they can't notice a line that's misread
or lost. They don't cover what the picture, the sheet and the verdict say, or that the command always
finishes. A loop here is one of those that the command chooses and numbers. Another way around may be
further out than any of them.

Proved:
- Each loop's error is the exact sum of its measurements, with backward runs reversed, and its
  length is the sum of theirs. A faultless survey has no errors and no suspects.
- A loop passes exactly when its error is within its own allowance, equal included. That's the flat
  tolerance, or else the exact K times the root of its length, rounded down and raised to any least
  allowance. A longer loop is never allowed less.
- A run is dangling exactly when it's on none of the loops.
- A suspect's group is all the runs that are on exactly the same loops as it is, and no others. No
  suspect is named twice.
- There's no suspect when every loop passes, and each suspect is on every loop that fails.
- When a loop fails, a group that's on every failing loop is suspect exactly when deleting its first
  line, and choosing the loops again, leaves them all passing.
- The list of suspects has whole groups, in order, and stops only at one that would take it over
  `--max-suspects`. Those listed and the number left out add up to the number of suspects.
- The only file that's ever saved is one that was just checked for measurements, and passed. That
  the check knows a survey's header is only tested.

Checked each time the command is used. It's proved that it stops with a panic and no output rather
than break one of these, but only tested that it never has to:
- Each loop is closed and uses no run twice, and no loop can be made from the others.
- The loop count is measurements minus marks plus separate networks. Counting the networks is only
  tested.
- No closed route at all, chosen or not, could check a dangling run.
- Once the first line of a group of suspects is deleted, the rest of the group is left dangling.

Only tested:
- That the loops are the shortest, by runs or by length, against models that try every loop in
  surveys of up to 60 lines, and that the one with the most runs comes first.
- The rest of the rule for suspects: that deleting any other line of a group does the same as
  deleting its first, and that deleting a line can't clear a failing loop that it isn't on. The
  tests delete each line in turn and start again, in surveys of up to about 200 lines, or about 30
  with lengths.
- Reading the CSV and the options, the verdict's words and counts, and saving the picture. That
  includes that no ditto or stray quote loses a line, and that names keep their spelling.
- That the sheet adds up by hand, and agrees with the picture and the verdict.
- That the sheet and the picture write the shortened list and the number left out, and that
  `--max-suspects` changes nothing else in them or in the verdict.
- The layout and the picture. The tests read the SVG back, for the example and for generated surveys
  of up to 20 lines. They check where each run, arrowhead, highlight, badge, name and error is, that
  nothing is off the page, and that the listed loops add up by hand. On up to 70 lines, they check
  that no label covers another label, a mark or an arrowhead, and that a badge is on its run if
  there's room. On up to 45, they check that no leader goes through a label. On up to about 130,
  they check that runs keep clear of other marks, and of the middles of repeats.

The layout is a search, so runs can cross even where they needn't. In a dense survey, lines can run
under or across labels, a leader with no clear way out can cross one, smaller loops can cover a
larger one, and marks can overlap around one that has over 200 runs. Where many loops, or several
large ones, hang from one mark, one can still be drawn inside another. The lists then still have
every loop and dangling run, and every suspect that `--max-suspects` doesn't leave out.

A harbor's survey takes under a second, and a mesh of 10,000 measurements about 2 seconds, or 2 to 6
with mixed lengths. Tangled or larger ones are slower: 3,000 measurements between random marks take
up to 90 seconds and 2 GB, and a mesh of 39,000 takes 15. So are busy marks: 300 runs from one mark,
or 365 repeats of one pair, take 10 seconds, and 1,000 repeats take 20 and 400 MB. Finding suspects
chooses the loops again for each group that's on every failing loop. So one bad line across the
whole of a 10,000-measurement mesh takes 30 seconds, and a failing loop of 2,000 sections that were
each measured twice takes 15.
