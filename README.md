# Harbor Benchmark Loops

This command is for a harbor's survey crew. The crew ties its tide gauges to fixed points ashore by
measuring the differences in height between them, which is called leveling. The command checks those
measurements against each other, draws them as a picture, and narrows down which one is bad, so that
the crew knows what to level again.

- A **mark** is a named point whose height matters, such as a bolt in a quay or a tide gauge.
- A **run** is one measurement of how much higher one mark is than another, and is one line of the
  input. Runs between the same two marks are **repeats**. Marks that runs join up form a
  **network**.
- A **loop** is a route along runs that comes back to its start. Its differences in height should
  add up to zero, and what they do add up to is its **error**. A loop passes if its error is within
  its **allowance**, which is 3.0 mm either way unless you choose another.
- A **dangling run** is on no loop, so nothing checks it. The only run to a gauge dangles, and so
  does the only link between two groups of loops.
- A **suspect** is a run that could be why a loop fails: if its line alone were deleted, all the
  loops that remain would pass. So with two unrelated bad runs, there's no suspect. Suspects that
  are on exactly the same loops can't be told apart, and form a **group**.

## Checking a survey
Build the command with `stet build`, which writes it to tmp/main. Then give it a CSV file of runs,
and a name for the picture, which is an SVG file that any browser opens.

    $ tmp/main examples/harbor.csv --out tmp/harbor.svg
    2 of 8 loops are outside ±3.0 mm. 1 measurement is suspect. Nothing checks 3 dangling runs.

That sentence is the verdict, and goes to standard error. The picture shows that the suspect is line
9, from North Quay to Pier Root. With no file, the command reads standard input, and with no
`--out`, it prints the picture.

The file needs a header with the columns `from`, `to` and `rise_m`. The rise is how much higher `to`
is than `from`, in meters, with at most four decimals. Other columns are ignored unless an option
needs them, and a pair of marks may be measured any number of times.

    $ cat examples/quay.csv
    from,to,rise_m,length_km
    Quay,Church,6.6576,0.9
    Church,Bridge,-3.8358,0.75
    Quay,Bridge,2.8168,0.6
    Quay,Gauge,-1.6423,0.02
    Gauge,Quay,1.6403,0.02
    Gauge,Staff,-0.5000,0.005

The command chooses the shortest loops from which all the others can be made, and judges only those,
even among repeats. A longer way around may be further out than any of them.

## Reading the picture
The picture has a chart, with lists beside it. The chart shows connections, and isn't a map. Each
mark is a dot, and each run is a line with an arrowhead. Hover over a run to see its measurement.

Loops are numbered from L1, which has the most runs. Each is labeled with its error, and those that
fail are red. Dangling runs are dotted. Suspects are yellow, and those in one group share a badge,
such as S1, and are listed together. The list of loops gives each one's route, and the file's lines
that add up to its error.

A run keeps clear of the dot of every mark that it doesn't join. At its middle, each repeat is a
stroke of its own, outside any other's highlight. Runs are bent for this, and a cramped network is
drawn up to six times as large.

## Choosing the allowance
`--tolerance` is how many millimeters every loop may be out in either direction.

    $ tmp/main examples/harbor.csv --tolerance 15 --out tmp/lenient.svg
    Every loop closes within ±15.0 mm. Nothing checks 3 dangling runs.

`--per-root-km K` instead allows each loop K millimeters times the square root of its length in
kilometers, rounded down to a tenth. Each run then needs a `length_km`, and the shortest loops are
chosen by that length. The picture lists each loop's length and allowance. If you give `--tolerance`
too, it's the least that any loop is allowed.

## The closure sheet
`--sheet` prints CSV in place of the picture, which `--out` still saves. It has each loop, then each
suspect by its badge, then each dangling run. A minus marks a line that's walked backward. Lengths
are empty without `--per-root-km`.

    $ tmp/main examples/quay.csv --per-root-km 4 --sheet
    item,status,error_mm,allowed_mm,length_km,lines,route
    L1,ok,5.0,6.0,2.250,2 3 -4,Quay > Church > Bridge > Quay
    L2,out,-2.0,0.8,0.040,5 6,Quay > Gauge > Quay
    S1,suspect,,,0.020,5,Quay > Gauge
    S1,suspect,,,0.020,6,Gauge > Quay
    ,dangling,,,0.005,7,Gauge > Staff
    1 of 2 loops is outside ±4.0 mm per root km. 2 measurements are suspect. Nothing checks 1 dangling run.

The last line is the verdict, and isn't part of the sheet. A spreadsheet may take a route that
begins with `=`, `+`, `-` or `@` for a formula, so import that column as text.

## A shorter list of suspects
`--max-suspects N` lists at most the first N suspects, in the sheet and beside the chart. If any are
left out, the list ends with how many.

    $ tmp/main examples/pier.csv --sheet --max-suspects 1
    item,status,error_mm,allowed_mm,length_km,lines,route
    L1,ok,1.0,3.0,,2 3 4,Quay > Church > Bridge > Quay
    L2,out,3.4,3.0,,2 -6 -5,Quay > Church > Pier > Quay
    L3,ok,-1.0,3.0,,4 5 7,Bridge > Quay > Pier > Bridge
    S1,suspect,,,,2,Quay > Church
    ,unlisted,,,,,2 more suspects
    ,dangling,,,,8,Pier > Gauge
    1 of 3 loops is outside ±3.0 mm. 3 measurements are suspect. Nothing checks 1 dangling run.

A group is never split up, so the list stops at the first group that doesn't fit, even if a later
one would. It can therefore have fewer than N, and has only the count if S1 alone has more than N.
The chart still highlights and badges every suspect, and the verdict counts them all.

## What's proved, and what's only tested
The proofs start from the measurements once they're read, so they can't notice a line that's misread
or lost. They don't cover what the picture, the sheet and the verdict say, or that the command
always finishes. A loop here is one of those that the command chooses and numbers.

These are proved for every survey:
- Each loop's error is the exact sum of its measurements, with backward runs reversed, and its
  length is the sum of theirs. A faultless survey has no errors and no suspects.
- A loop passes exactly when its error is within its own allowance, equal included. That's the flat
  tolerance, or else the exact K times the root of its length, rounded down and raised to any least
  allowance. A longer loop is never allowed less.
- A run is dangling exactly when it's on none of the loops.
- A suspect's group is all the runs that are on exactly the same loops as it is, and no others. No
  suspect is named twice.
- There's no suspect when every loop passes, and each suspect is on every loop that fails.
- When a loop fails, a group that's on every failing loop is suspect exactly when deleting its first
  line, and choosing the loops again, leaves them all passing.
- The list of suspects has whole groups, in order, and stops only at one that would take it over
  `--max-suspects`. Those listed and the number left out add up to the number of suspects.
- The only file that's ever saved is one that was just checked for measurements, and passed. That
  the check knows a survey's header is only tested.

These are checked each time the command is used. It's proved that it stops with a panic and no
output rather than break one of them, but only tested that it never has to:
- Each loop is closed and uses no run twice, and no loop can be made from the others.
- The loop count is measurements minus marks plus separate networks. Counting the networks is only
  tested.
- No closed route at all, chosen or not, could check a dangling run.
- Once the first line of a group of suspects is deleted, the rest of the group is left dangling.

These are only tested:
- The loops are the shortest, by runs or by length, and the one with the most runs comes first. The
  tests compare them with models that try every loop, in surveys of up to 60 lines.
- Deleting any other line of a group does the same as deleting its first, and deleting a line can't
  clear a failing loop that it isn't on. The tests delete each line in turn and start again, in
  surveys of up to about 200 lines, or about 30 with lengths.
- The CSV and the options are read correctly, the verdict has the right words and counts, and the
  picture is saved. Names keep their spelling. A ditto or another stray quote doesn't lose a line,
  except in the case that's given under Limits.
- The sheet adds up by hand, and agrees with the picture and the verdict.
- The sheet and the picture write the shortened list and the number left out, and `--max-suspects`
  changes nothing else in them or in the verdict.
- Each run, arrowhead, highlight, badge, name and error is in its place in the picture, nothing is
  off the page, and the listed loops add up by hand. The tests read the SVG back, for the harbor and
  for generated surveys of up to 20 lines.
- No label covers another label, a mark or an arrowhead, and a badge is on its run if there's room,
  in surveys of up to 70 lines. No leader, which is the thin line from a label to what it describes,
  goes through a label, in up to 45. Runs keep clear of other marks and of the middles of repeats,
  in up to about 130.

`stet prove` checks the proofs, and `stet test --scripts` runs the tests, which include this page's
examples. NOTES.md has the rules that a change to the program has to keep.

## The fine print
**Saving.** `--out` never replaces a file of measurements, which is an ordinary file whose header
has the columns `from`, `to` and `rise_m`, even if its later lines are bad. It replaces any other
file.

**Exit codes.** The exit code is 0 if the output was made, even if loops fail. It's 1 for a mistake
in the measurements, 2 for a wrong option, an unreadable file or an `--out` that's refused, and 3 if
the output can't be saved.

**Dittos.** A quoted note may take several lines. But CSV reads a ditto mark (`"`) as the start of
such a note, which would swallow the measurements below it. So a row that takes several lines is
refused if it has a ditto, and two of its lines have two or more commas each. A ditto is any quote
that stands alone between commas or a line's ends, unless it closes a note at the start of a line.
The refusal names the row's first line. To keep such a note, don't begin it with a comma or a line
break, or end it with a comma.

**Names.** The sheet and the picture have the very characters of a mark's first spelling, less any
spaces at its ends. The only exceptions are U+FFFE and U+FFFF, which SVG can't hold, and the picture
has as U+FFFD. A name with a control character is refused, and invisible marks of writing direction,
such as U+200F, count as control characters.

## Limits
**Numbers.** K is from 0.1 to 100, and it and `--tolerance` have at most one decimal. A `length_km`
is above 0 and at most 50, with at most three decimals. `--max-suspects` is from 1 to 1000.

**Damaged files.** Two kinds of damage go unnoticed:
- A file that's cut short inside its last number can't be told from a whole one.
- A quote that's left open, and closed by an inch mark on a line with too few cells, can't be told
  from a real note of several lines. It passes as one, so that line's measurement is lost.

**Crowded charts.** The layout is a search, so runs can cross even where they needn't. The lists
always have every loop and dangling run, and every suspect that `--max-suspects` doesn't leave out,
but the chart can have these flaws. The figures were found by trial, and aren't guarantees.
- In a dense survey, lines can run under or across labels, a leader with no clear way out can cross
  one, and smaller loops can cover a larger one.
- Where many loops, or several large ones, hang from one mark, one can be drawn inside another.
- Around a mark with over 200 runs, marks can overlap, and a run can touch another mark's dot.
- A run can also touch a dot in a tangle of over 1,000 measurements between random marks.
- Repeats can merge in such a tangle, or if a network is leveled over 60 times, or a lone pair of
  marks over 365 times.

**Time and memory.** A harbor's survey takes under a second. Larger ones take longer:
- A mesh of 10,000 measurements takes about 2 seconds, or 2 to 6 with mixed lengths, and a mesh of
  39,000 takes 15.
- A tangle of 3,000 measurements between random marks takes up to 90 seconds and 2 GB.
- A mark with 300 runs, or 365 repeats of one pair, takes 10 seconds. A thousand repeats take 20
  seconds and 400 MB.
- Finding suspects chooses the loops again for each group that's on every failing loop. So one bad
  line across the whole of a 10,000-measurement mesh takes 30 seconds, and a failing loop of 2,000
  sections that were each measured twice takes 15.
