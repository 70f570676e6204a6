# Reviews

## 2027-01-08, at 9e21437

### Bugs
**1. Ditto marks in three columns silently drop measurements, and a bad survey passes.** Run
`tmp/main --sheet` on:

    from,to,rise_m,date,crew,weather
    Quay,Church,1.0000,4 Jan,Ann,dry
    Church,Quay,-1.0000,",","
    Quay,Church,1.0500,",","

- Right: refuse line 3 with exit 1, as with dittos in one column. NOTES.md's rule 7 says that a line
  is never skipped. With a word in place of each ditto, a loop is 50.0 mm out and line 4 is suspect.
- Seen: exit 0 and "Every loop closes within ±3.0 mm." Line 4 is in neither the sheet nor the count.
- The same three columns dittoed down examples/harbor.csv lose 13 of its 27 measurements, with exit 0
  and "There are no loops." A row ending in `5 Jan,",rain` also loses a next row ending in `",","`.

**2. Minor: some names aren't written as they're spelled.** The first name here is 神戸 with the
older form of its first character, U+FA19, and the second has its accent as U+0301:

    printf 'from,to,rise_m\n\357\250\231戸,Cafe\314\201,1\n' | tmp/main --sheet

- Right: the same characters in the route. The ticket and README.md say that the sheet writes names
  exactly as they're spelled, and NOTES.md that a mark is shown as it was first spelled.
- Seen: U+795E, a different form of the character, in the sheet and the picture, and U+00E9 in
  "Café". An exact search for the file's own names doesn't find them in the sheet.

### For the owner to decide
- **`--max-suspects` can leave the crew with no list.** One loop of 6 runs that's 3.1 mm out, with
  `--max-suspects 5`, lists no suspect, and says only "6 more suspects". That's the case that the
  ticket opens with. It's NOTES.md's open question: "the first ones" against "always shown together".
- **A file that's cut short inside its last number is read without a warning.** `A,B,1.0000` and
  `B,A,-1.0090` are 9.0 mm out, but cut at `-1.00` they pass. Only the missing line end could tell.
- **`--out` overwrites measurements that came through a filter.** `head -20 h.csv | tmp/main -o h.csv`
  replaces h.csv with the picture. Only the file that's named, or an exact copy, is protected.
- **A name with an invisible right-to-left mark, U+200F, is refused** as having a control character,
  though NOTES.md also says that invisible characters don't matter. The line is named.
- Settled in earlier tickets, and as described: repeats of 1.0000, 1.0030 and 0.9970 pass in that
  order, though two are 6.0 mm apart, and fail with the first two swapped. Two unrelated bad lines
  give no suspect. A name that begins with `=` goes into the sheet as it is.

### Tried, and found right
- 4,000 generated surveys, with many ties and with mixed options, against a separately written model
  that deletes each line in turn. Every sheet matched byte for byte. Every picture was well-formed,
  with the sheet's verdict, the right number of highlights and badges, and no mark on another.
- Three pictures in a browser, one with Hebrew, Greek, Cyrillic and very long names.
- Markup and quotes in names, BOM, CRLF, UTF-16, notes of several lines, the same rows or header
  twice, the largest rises, and the edges of `--max-suspects` and `--tolerance`.
- `--out` through a link and to a missing folder, and the program's output piped into itself.
- 19 shapes of network, of up to 10,000 measurements, with and without lengths. None panicked, and
  the slowest, 1,000 repeats of one pair, took 20 seconds.

## 2027-01-08, at 9e60e19
A second look, mostly at the chart's geometry. The code hasn't changed, so the bugs above still stand.

### Bugs
**1. A run is drawn through a mark that it doesn't join, so the chart shows a tie that wasn't
measured.** This has 33 measurements of 20 marks, and no mark has more than 7 runs:

    (echo from,to,rise_m
     for p in AB CD EF GH GI GJ FK LM EJ HG BF JN OL FA PG AQ RA BR JE ES AF LC ML MO GI CO LE EL \
       OD ET TN NT SP; do echo $p | sed 's/./&,/g; s/$/0/'; done) | tmp/main > tmp/joint.svg

- Right: line 23, L → C, keeps clear of B, which is on neither that run nor L7. A, B, F and R hang
  from the rest by E → F alone, and the chart has to show that nothing checks their heights.
  README.md says that the chart shows connections, and none of the flaws that it lists is this one.
- Seen: line 23 passes 1.6 px from the center of B's dot, whose radius is 6. In a browser it reads as
  two runs, L to B and B to C. So L7 seems to have four marks, and the dotted E → F seems to be on a
  closed loop, E → F → B → L → E. The lists and the sheet are right.
- It's rare in such surveys: 3 of 1,200 laid out like a town. It's usual around a mark with 50 runs
  or more whose neighbors are also joined. With `Gauge,M0` and `M0,M1` and so on, up to `Gauge,M39`
  and `M39,M40`, a run goes through another mark's dot in 10 places.

**2. Minor: repeats are drawn on top of each other, and a suspect's highlight takes in good runs.**
Five marks are leveled monthly for a year, and November's tie to the gauge is 20 mm out:

    awk 'BEGIN { print "from,to,rise_m"; for (m = 1; m <= 12; m++)
      print "A,B,1\nB,C,1\nC,D,1\nD,A,-3\nA,Gauge," (m == 11 ? 1.02 : 1) }' | tmp/main > tmp/year.svg

- Right: 12 runs from A to Gauge that can be told apart, with only line 56 highlighted. NOTES.md's
  rule 6 says that the picture has every run, and that each highlight is at the run that it's about.
- Seen: lines 6, 51, 56 and 61 make one thick stroke, all of it inside the highlight. Lines 56 and 61
  are each less than a line's width from line 6 all the way, so their loops have no inside to shade
  or point to. With 11 months no runs merge, and with 20 most of the gauge's do. The lists are right.

### For the owner to decide
- **`--sheet --out f > f` loses the sheet, with exit 0.** Only the picture is left in f.
- **Names in Cyrillic capitals are wider than the room that they're given.** With such names in
  examples/harbor.csv, МАЯК ШИРОКИЙ МЫС reached into an error's box. All of it could still be read.

### Tried, and found right
- 300 surveys of 100 to 277 lines, most with lengths and many ties, which is more than the tests'
  models take. The loops matched a separately written search for the shortest. In the 225 that
  failed, the suspects matched deleting each line and running the program again.
- 7,200 generated charts, and 116 stars, wheels, ladders, grids and repeats with and without lengths,
  read back from the SVG. Each run joined its own marks, with its arrowhead, highlight and badge on
  it, and each error was in its own loop, except among the repeats of bug 2. A few errors were on
  another loop's shading, which NOTES.md allows where there's no room.
- A failing loop around a bay, with up to 800 small loops along it, took at most 5 seconds for the
  sheet. examples/harbor.csv repeated 100 times took 14 for the picture.
- 26 spellings of a rise and 20 of the options, CR line ends, semicolons, spaces around quotes, inch
  marks, and line numbers after empty lines. Each was read exactly or refused.
- A save that runs out of room keeps the old picture, with exit 3. Eight saves at once, a named pipe,
  closed standard streams, and appending the picture to its own input did no harm.
