# Harbor Benchmark Loops

Draws a network of measured height differences as closed loops, in SVG. It labels how far each loop
fails to close, dots the dangling runs that nothing checks, and highlights the measurements whose
removal alone would bring the remaining loops within tolerance.

    stet build
    tmp/main examples/harbor.csv --out tmp/harbor.svg
    tmp/main --tolerance 15 < examples/harbor.csv > tmp/lenient.svg

The first run finds that line 9 is the bad one, and gives its verdict on standard error:

    2 of 8 loops are outside ±3.0 mm. 1 measurement is suspect. Nothing checks 3 dangling runs.

## Input
CSV with a header. `rise_m` is how much higher `to` is than `from`, in meters, with at most four
decimals. Other columns are ignored, and a pair of marks may be measured any number of times.

    from,to,rise_m
    Customs House,Church,6.6576
    Church,Rail Bridge,-3.8358

`--tolerance` is how many millimeters a loop may be out in either direction, 3.0 by default.

The exit code is 0 if the picture was made, even with loops out of tolerance. It's 1 for a mistake
in the measurements, 2 for a wrong option or an unreadable file, and 3 if the picture can't be saved.

## Reading the picture
Loops are numbered from L1, the largest, and those out of tolerance are red. The list beside the
chart gives each loop's route and the file's lines that add up to its error. Suspects are yellow.
Those that the loops can't tell apart share a badge, such as S1, and are listed together. Hover over
a run to see its measurement. The chart shows connections, and isn't a map.

## What's proved, and what isn't
The proofs start from the measurements once they're read, and stop at the findings that the picture
is drawn from. They cover the runs of the command that finish.

Proved:
- Each loop's error is the exact sum of its measurements, with backward runs reversed, and it passes
  exactly when that's within the tolerance. A faultless survey has no errors and no suspects.
- A run is dangling exactly when it's on none of the chosen loops.
- A suspect's group is exactly the runs that are on the same chosen loops as it is, and no suspect
  is named twice.
- There's no suspect when every loop passes, and each suspect is on every loop that fails.
- When a loop fails, a run that's on every failing loop, and is the first line of those like it, is
  a suspect exactly when deleting it and choosing the loops again leaves them all within tolerance.

Checked on every run, which stops with a panic and no picture if a check fails. It's proved that
nothing gets past these checks, but only tested that the search always satisfies them:
- Each loop is closed and uses no run twice, and the loops are independent.
- The loop count is measurements minus marks plus separate networks. Counting the networks is only
  tested.
- No loop at all, chosen or not, goes through a dangling run.
- The loops that remain without a group's first line use none of the group's other lines.

Only tested:
- That the loops are the shortest, against models that try every loop in surveys of up to 60 lines,
  and that the largest comes first.
- Two shortcuts in finding suspects: that deleting any other line of a group gives the same verdict
  as deleting its first, and that a failing loop is still chosen when a line that isn't on it is
  deleted. The tests delete each line in turn and start again, in surveys of up to about 200 lines.
- Reading the CSV and the options, the verdict's words and counts, and saving the picture.
- The layout and the picture. The tests read the SVG back, for the example and for generated surveys
  of up to 20 lines. They check where each run, arrowhead, highlight, badge, name and error is, that
  nothing is off the page, and that the listed loops add up by hand. On up to 70 lines, they check
  that no label covers another label, a mark or an arrowhead.

The layout is a search, so runs can cross even where they needn't. In a dense survey, lines can run
under or across labels, smaller loops can cover a larger one, and marks can overlap around one that
has over 100 runs. The lists then still have every loop, suspect and dangling run.

A harbor's survey takes under a second, and a mesh of 10,000 measurements about 3 seconds. Tangled
or larger ones are much slower: 3,000 measurements between random marks take 50 seconds and 700 MB,
and a mesh of 39,000 takes 90. So are busy marks: 300 runs from one mark, or 365 repeats of one
pair, take 10 seconds. A failing loop of 1,000 sections that were each measured twice takes 7, and
one of 2,000 takes 80.
