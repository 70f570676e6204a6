// These tests run the real main on a simulated machine. Each option's own are in options/.
import server/scenarios { CommandResult, read_file, run_command }

pub const triangle = "from,to,rise_m\nA,B,1.0000\nB,C,0.5000\nA,C,1.4960\n"

// Two loops of very different lengths, and a dangling run.
pub const quay: Str = embed "../examples/quay.csv"

pub const sheet_header = "item,status,error_mm,allowed_mm,length_km,lines,route\n"

// The machine starts with the triangle in in.csv.
pub fn with_tool(scene: fn()) {
  scenarios.run(main, autostart: false, files: [("in.csv", triangle)], scene)
}

pub fn refusal(exit_code: u8, message: Str) -> CommandResult {
  CommandResult { exit_code, stderr: "harbor-loops: {message}\n" }
}

test "the picture is printed or saved, from a file or standard input" with scenarios {
  with_tool(() => {
    printed = run_command("in.csv")
    expect printed.exit_code == 0 and printed.stdout.starts_with("<svg ")
    expect printed.stderr == "1 of 1 loop is outside ±3.0 mm. 3 measurements are suspect.\n"
    expect run_command("", input: triangle) == printed
    expect run_command("in.csv -o out.svg") == CommandResult { stderr: printed.stderr }
    expect read_file("out.svg") == printed.stdout
  })
}

test "input that can't be used is refused with the reason" with scenarios {
  with_tool(() => {
    expect run_command("x") == refusal(2, "\"x\": no such file or folder")
    expect run_command("", input: "{triangle}C,C,0\n")
      == refusal(1, "line 5: a measurement must join two different marks")
    expect run_command("", input: "{triangle}C,D\n")
      == refusal(1, "a row has a different number of cells than the header, on line 5")
  })
}

test "a name in another encoding is refused by its line" with scenarios {
  with_tool(() => {
    scenarios.write_file("latin1.csv", concat([triangle, "\nC,M", [0xf4], "le,1\nC,D,1\n"]))
    expect run_command("latin1.csv") == refusal(1, "line 6: the text isn't UTF-8")
  })
}

test "ditto marks in a column of notes don't hide a bad measurement" with scenarios {
  input = "from,to,rise_m,crew\nA,B,1,Ann\nB,A,-1,\"\nB,A,-2,\"\n"
  with_tool(() => {
    result = run_command("", input: input)
    expect result.exit_code == 1 and result.stderr.starts_with("harbor-loops: line 3: ")
  })
}

const logbook = "from,to,rise_m,date,level,weather\nQuay,Church,1.0000,4 Jan,No 2,dry\n"

test "nor do ditto marks in several columns" with scenarios {
  notes = each(`",","`, `5 Jan,",rain`)
  input = "{logbook}Church,Quay,-1.0000,{notes}\nQuay,Church,1.0500,\",\",\"\n"
  with_tool(() => {
    expect run_command("--sheet", input: input)
      == refusal(1, "line 3: a quote, such as a ditto mark, runs on into the next measurement")
  })
}

test "nor does a quote that's left open, and closed by an inch mark" with scenarios {
  input = "from,to,rise_m,note\nQuay,Church,1.0000,dry\nChurch,Quay,-1.0000,\"windy\n"
    + "Quay,Church,1.0500,pipe 6\"\n"
  with_tool(() => {
    expect run_command("--sheet", input: input)
      == refusal(1, "line 3: a quote, such as a ditto mark, runs on into the next measurement")
  })
}

test "real quoted notes are read, even over several lines" with scenarios {
  input = "{logbook}Church,Quay,-1.0000,5 Jan,\"No 2, No 3\",\"windy,\nsecond try\"\n"
    + "Quay,Church,1.0500,5 Jan,\"pipe 6\"\"\",rain\n"
  rows = """
    L1,ok,0.0,3.0,,2 3,Quay > Church > Quay
    L2,out,-50.0,3.0,,2 -5,Quay > Church > Quay
    S1,suspect,,,,5,Quay > Church

    """

  with_tool(() => {
    result = run_command("--sheet", input: input)
    expect result.exit_code == 0 and result.stdout == sheet_header + rows
  })
}

const harbor: [u8] = embed "../examples/harbor.csv"

test "the README's example finds its one bad line" with scenarios {
  with_tool(() => {
    result = run_command("", input: harbor.utf8() else panic("the example is text"))
    expect result.stderr
      == "2 of 8 loops are outside ±3.0 mm. 1 measurement is suspect. "
        + "Nothing checks 3 dangling runs.\n"
    expect result.stdout.contains(">27 measurements − 21 marks + 2 networks = 8 loops<")
    expect result.stdout.contains(">+12.3 mm<")  // Lines 6 + 9 - 14 - 13, added by hand.
    expect result.stdout.contains(">line 9: North Quay → Pier Root, +0.4810 m</text>")
  })
}

test "a damaged file is drawn or refused, and never crashes" (position: u8, byte: u8?)
    with scenarios {
  var input = copy triangle.bytes
  at = Int(position) % input.size
  if byte is some(new_byte) { input[at] = new_byte } else { input.truncate(at) }
  with_tool(() => {
    scenarios.write_file("damaged.csv", input)
    result = run_command("damaged.csv")
    expect result.exit_code == if result.stdout.is_empty() { 1 } else { 0 }
    expect result.exit_code == 0 or result.stderr.contains("line ")
  })
}
