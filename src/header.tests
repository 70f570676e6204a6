test "only the first row of a file is read, however many lines it takes" {
  lines: List<Text> = ["", "\"Date,", "leveled\",from,to,rise_m", "4 Jan,A,B,1"]
  var read_count = 0
  is_survey = begins_a_survey(() => {
    read_count += 1
    lines.get(read_count - 1).map(line => copy line.bytes)
  })

  expect is_survey and read_count == 3
}
