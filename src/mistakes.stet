// Why a file of measurements can be refused, besides not being CSV.

pub table Mistake | message: Str {
  not_utf8        | "the text isn't UTF-8"
  missing_column  | "the header must name the columns from, to and rise_m"
  no_lengths      | "the header must name the column length_km, which --per-root-km needs"
  no_runs         | "there are no measurements below the header"
  stray_quote     | "a quote, such as a ditto mark, runs on into the next measurement"
  blank_name      | "a mark has no name"
  unprintable     | "a mark's name has a control character"
  same_mark       | "a measurement must join two different marks"
  bad_rise        | "rise_m must be a number of meters with at most 4 decimals, such as -1.2045"
  bad_length      | "length_km must be a number above 0 and at most 50, with at most 3 decimals"
}

pub data BadLine { line: Size, mistake: Mistake }
