# Reviews

## 2027-01-08, at 9e21437

### Bugs
**1. Ditto marks in three columns silently drop measurements, and a bad survey passes.** Run
`tmp/main --sheet` on:

    from,to,rise_m,date,crew,weather
    Quay,Church,1.0000,4 Jan,Ann,dry
    Church,Quay,-1.0000,",","
    Quay,Church,1.0500,",","

- Right: refuse line 3 with exit 1, as with dittos in one column. NOTES.md's rule 7 says that a line
  is never skipped. With a word in place of each ditto, a loop is 50.0 mm out and line 4 is suspect.
- Seen: exit 0 and "Every loop closes within ±3.0 mm." Line 4 is in neither the sheet nor the count.
- The same three columns dittoed down examples/harbor.csv lose 13 of its 27 measurements, with exit 0
  and "There are no loops." A row ending in `5 Jan,",rain` also loses a next row ending in `",","`.

**2. Minor: some names aren't written as they're spelled.** The first name here is 神戸 with the
older form of its first character, U+FA19, and the second has its accent as U+0301:

    printf 'from,to,rise_m\n\357\250\231戸,Cafe\314\201,1\n' | tmp/main --sheet

- Right: the same characters in the route. The ticket and README.md say that the sheet writes names
  exactly as they're spelled, and NOTES.md that a mark is shown as it was first spelled.
- Seen: U+795E, a different form of the character, in the sheet and the picture, and U+00E9 in
  "Café". An exact search for the file's own names doesn't find them in the sheet.

### For the owner to decide
- **`--max-suspects` can leave the crew with no list.** One loop of 6 runs that's 3.1 mm out, with
  `--max-suspects 5`, lists no suspect, and says only "6 more suspects". That's the case that the
  ticket opens with. It's NOTES.md's open question: "the first ones" against "always shown together".
- **A file that's cut short inside its last number is read without a warning.** `A,B,1.0000` and
  `B,A,-1.0090` are 9.0 mm out, but cut at `-1.00` they pass. Only the missing line end could tell.
- **`--out` overwrites measurements that came through a filter.** `head -20 h.csv | tmp/main -o h.csv`
  replaces h.csv with the picture. Only the file that's named, or an exact copy, is protected.
- **A name with an invisible right-to-left mark, U+200F, is refused** as having a control character,
  though NOTES.md also says that invisible characters don't matter. The line is named.
- Settled in earlier tickets, and as described: repeats of 1.0000, 1.0030 and 0.9970 pass in that
  order, though two are 6.0 mm apart, and fail with the first two swapped. Two unrelated bad lines
  give no suspect. A name that begins with `=` goes into the sheet as it is.

### Tried, and found right
- 4,000 generated surveys, with many ties and with mixed options, against a separately written model
  that deletes each line in turn. Every sheet matched byte for byte. Every picture was well-formed,
  with the sheet's verdict, the right number of highlights and badges, and no mark on another.
- Three pictures in a browser, one with Hebrew, Greek, Cyrillic and very long names.
- Markup and quotes in names, BOM, CRLF, UTF-16, notes of several lines, the same rows or header
  twice, the largest rises, and the edges of `--max-suspects` and `--tolerance`.
- `--out` through a link and to a missing folder, and the program's output piped into itself.
- 19 shapes of network, of up to 10,000 measurements, with and without lengths. None panicked, and
  the slowest, 1,000 repeats of one pair, took 20 seconds.
