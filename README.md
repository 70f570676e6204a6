# Harbor Benchmark Loops

Draws a network of measured height differences as closed loops, in SVG. It labels how far each loop
fails to close, dots the dangling runs that nothing checks, and highlights the measurements whose
removal alone would bring the remaining loops within tolerance.

    stet build
    tmp/main examples/harbor.csv --out tmp/harbor.svg
    tmp/main --tolerance 15 < examples/harbor.csv > tmp/lenient.svg

The first run finds that line 9 is the bad one, and gives its verdict on standard error:

    2 of 8 loops are outside ±3.0 mm. 1 measurement is suspect. Nothing checks 3 dangling runs.

## Input
CSV with a header. `rise_m` is how much higher `to` is than `from`, in meters, with at most four
decimals. Other columns are ignored, and a pair of marks may be measured any number of times.

    from,to,rise_m
    Customs House,Church,6.6576
    Church,Rail Bridge,-3.8358

`--tolerance` is how many millimeters a loop may be out in either direction, 3.0 by default.

The exit code is 0 if the picture was made, even with loops out of tolerance. It's 1 for a mistake
in the measurements, 2 for a wrong option or an unreadable file, and 3 if the picture can't be saved.

## Reading the picture
Loops are numbered from L1, the largest, and those out of tolerance are red. The list beside the
chart gives each loop's route and the file's lines that add up to its error. Suspects are yellow.
Those that the loops can't tell apart share a badge, such as S1, and are listed together. Hover over
a run to see its measurement. The chart shows connections, and isn't a map.

## What's proved, and what isn't
Proved, for the findings that the picture is drawn from:
- Each loop's error is the exact sum of its measurements, with backward runs reversed, and it passes
  exactly when that's within the tolerance. A loop of faultless measurements has no error.
- A run is dangling exactly when it's on none of the chosen loops.
- A suspect's group is exactly the runs that are on the same loops as it is.
- There's no suspect when every loop passes, and each suspect is on every loop that fails.

Checked on every run: each loop is closed, and the loop count is measurements minus marks plus
separate networks.

Only tested:
- Against a model that tries every set of runs in small surveys: that the loops are independent and
  the shortest, the count of networks, that no other loop could check a dangling run, and that the
  suspects are exactly the lines whose deletion clears the survey.
- Reading the CSV, the layout, and that the SVG shows the findings.

The layout is a search, so runs can cross even where they needn't. A harbor's survey takes under a
second, and a mesh of 10,000 measurements about 3 seconds. Tangled or larger ones are much slower:
3,000 measurements between random marks take 50 seconds and 700 MB, and a mesh of 39,000 takes 90.
