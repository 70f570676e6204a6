// These tests run the real main on a simulated machine.
import random
import server/scenarios { CommandResult, read_file, run_command }
import ./samples

const triangle = "from,to,rise_m\nA,B,1.0000\nB,C,0.5000\nA,C,1.4960\n"

fn with_tool(scene: fn()) {
  scenarios.run(main, autostart: false, files: [("in.csv", triangle)], scene)
}

fn refusal(exit_code: u8, message: Str) -> CommandResult {
  CommandResult { exit_code, stderr: "harbor-loops: {message}\n" }
}

test "the picture is printed or saved, from a file or standard input" with scenarios {
  with_tool(() => {
    printed = run_command("in.csv")
    expect printed.exit_code == 0 and printed.stdout.starts_with("<svg ")
    expect printed.stderr == "1 of 1 loop is outside ±3.0 mm. 3 measurements are suspect.\n"
    expect run_command("", input: triangle) == printed
    expect run_command("in.csv -o out.svg") == CommandResult { stderr: printed.stderr }
    expect read_file("out.svg") == printed.stdout
  })
}

test "the picture never replaces the measurements, and a failed save is reported" with scenarios {
  with_tool(() => {
    expect run_command("in.csv -o ./in.csv") == refusal(2, "--out would overwrite the measurements")
    expect read_file("in.csv") == triangle
    expect run_command("in.csv -o no/out.svg").exit_code == 3
  })
}

test "measurements that came by standard input aren't replaced either" with scenarios {
  with_tool(() => {
    expect run_command("-o in.csv", input: triangle)
      == refusal(2, "--out would overwrite the measurements")
    expect read_file("in.csv") == triangle
  })
}

test "nor is a survey of which only a part was piped in" with scenarios {
  part = "from,to,rise_m\nQuay,Church,6.6576\nChurch,Bridge,-3.8358\nBridge,Quay,-2.8208\n"
  whole = "{part}Quay,Gauge,-1.6423\n"
  rows = "L1,ok,1.0,3.0,,2 3 4,Quay > Church > Bridge > Quay\n,dangling,,,,5,Quay > Gauge\n"
  with_tool(() => {
    scenarios.write_file("survey.csv", whole)
    expect run_command("--sheet --out survey.csv", input: part)
      == refusal(2, "--out would overwrite the measurements")
    expect read_file("survey.csv") == whole
    expect run_command("survey.csv --sheet").stdout == sheet_header + rows
  })
}

test "however the measurements arrive, --out replaces a file unless it holds them" with scenarios {
  (file, input) = each(("in.csv", ""), ("./in.csv", ""), ("", triangle))
  same_size = triangle.replace("from", "form")
  with_tool(() => {
    expect run_command("{file} -o {each("in.csv", "./in.csv")}", input: input).exit_code == 2
    expect read_file("in.csv") == triangle

    scenarios.write_file("out.svg", each("", "<svg/>", same_size))
    expect run_command("{file} -o out.svg", input: input).exit_code == 0
    expect read_file("out.svg") == run_command("in.csv").stdout
  })
}

// A header with these columns and perhaps others, in any order and spelling that the input's can
// have.
fn header_with(columns: [Str], edit rng: random.Rng) -> Text {
  others: List<Text> = ["", "note", "\"Date,\nleveled\"", "\"from,to,rise_m\"", "x".repeat(70_000)]
  var headings = List.filled_by(rng.below(3), _ => others[rng.below(others.size)])
  for name in columns {
    spellings: List<Text> = [name, " {name} ", "\"{name}\"", name.upper_ascii()]
    headings.push(spellings[rng.below(spellings.size)])
  }

  rng.shuffle(edit headings)
  starts: List<Text> = ["", "\u{feff}", "\n\r\n", "\u{feff}\n"]
  starts[rng.below(starts.size)] + headings.join(",")
}

test "--out spares a file exactly when its header has the three columns" (seed: u64)
    with scenarios {
  var rng = random.new(seed)
  rests: List<List<u8>> = [
    [],
    concat(["\r\nA,B,1\r\n"]),
    concat(["\n\"A,B\n"]),
    concat(["\nM", [0xf4], "le,B,1\n"]),
    concat(["\nfrom,to,rise_m\nA,B,1\n"]),
  ]

  is_survey = rng.below(2) == 0
  var columns: List<Str> = ["from", "to", "rise_m"]
  if not is_survey { columns[rng.below(3)] = "rise" }
  existing = concat([header_with(columns, edit rng), rests[rng.below(rests.size)]])
  with_tool(() => {
    scenarios.write_file("out", existing)
    result = run_command("in.csv --sheet -o out")
    if is_survey {
      expect result == refusal(2, "--out would overwrite the measurements")
      expect scenarios.read_file_bytes("out") == existing
    } else {
      expect result.exit_code == 0 and read_file("out") == run_command("in.csv").stdout
    }
  })
}

test "--out spares a survey whose header has a flaw of its own" with scenarios {
  existing = each(
    concat(["from,to,rise_m,to\nA,B,1,B\n"]),
    concat(["from,to,rise_m,m", [0xe9], "t", [0xe9], "o\nA,B,1,\n"]),
    concat(["from,to,rise_m,\"note\nA,B,1,\"\n"]),
    concat(["\"from\",to,rise_m,\"note\nA,B,1,\n"]),
    concat(["\nfrom,to,rise_m,pipe 6\"\nA,B,1,\n"]),
    concat(["from,to,rise_m\rA,B,1\r"]),
  )

  with_tool(() => {
    scenarios.write_file("out", existing)
    expect run_command("in.csv -o out") == refusal(2, "--out would overwrite the measurements")
    expect scenarios.read_file_bytes("out") == existing
  })
}

test "input that can't be used is refused with the reason" with scenarios {
  with_tool(() => {
    expect run_command("x") == refusal(2, "\"x\": no such file or folder")
    expect run_command("", input: "{triangle}C,C,0\n")
      == refusal(1, "line 5: a measurement must join two different marks")
    expect run_command("", input: "{triangle}C,D\n")
      == refusal(1, "a row has a different number of cells than the header, on line 5")
  })
}

test "a name in another encoding is refused by its line" with scenarios {
  with_tool(() => {
    scenarios.write_file("latin1.csv", concat([triangle, "\nC,M", [0xf4], "le,1\nC,D,1\n"]))
    expect run_command("latin1.csv") == refusal(1, "line 6: the text isn't UTF-8")
  })
}

test "ditto marks in a column of notes don't hide a bad measurement" with scenarios {
  input = "from,to,rise_m,crew\nA,B,1,Ann\nB,A,-1,\"\nB,A,-2,\"\n"
  with_tool(() => {
    result = run_command("", input: input)
    expect result.exit_code == 1 and result.stderr.starts_with("harbor-loops: line 3: ")
  })
}

const logbook = "from,to,rise_m,date,level,weather\nQuay,Church,1.0000,4 Jan,No 2,dry\n"

test "nor do ditto marks in several columns" with scenarios {
  notes = each(`",","`, `5 Jan,",rain`)
  input = "{logbook}Church,Quay,-1.0000,{notes}\nQuay,Church,1.0500,\",\",\"\n"
  with_tool(() => {
    expect run_command("--sheet", input: input)
      == refusal(1, "line 3: a quote, such as a ditto mark, runs on into the next measurement")
  })
}

test "real quoted notes are read, even over several lines" with scenarios {
  input = "{logbook}Church,Quay,-1.0000,5 Jan,\"No 2, No 3\",\"windy,\nsecond try\"\n"
    + "Quay,Church,1.0500,5 Jan,\"pipe 6\"\"\",rain\n"
  rows = """
    L1,ok,0.0,3.0,,2 3,Quay > Church > Quay
    L2,out,-50.0,3.0,,2 -5,Quay > Church > Quay
    S1,suspect,,,,5,Quay > Church

    """

  with_tool(() => {
    result = run_command("--sheet", input: input)
    expect result.exit_code == 0 and result.stdout == sheet_header + rows
  })
}

test "the tolerance is in millimeters, to a tenth" with scenarios {
  with_tool(() => {
    expect run_command("in.csv -t 4").stderr == "Every loop closes within ±4.0 mm.\n"
    expect run_command("in.csv --tolerance 3.9").stderr.contains("outside ±3.9 mm")
    expect run_command("in.csv --tolerance {each("-1", "3.95", "wide")}").exit_code == 2
  })
}

const quay = "from,to,rise_m,length_km\nQuay,Church,6.6576,0.9\nChurch,Bridge,-3.8358,0.75\n"
  + "Quay,Bridge,2.8168,0.6\nQuay,Gauge,-1.6423,0.02\nGauge,Quay,1.6403,0.02\n"
  + "Gauge,Staff,-0.5000,0.005\n"

test "--per-root-km judges by length, and has a least allowance only if it's given" with scenarios {
  (options, verdict) = each(
    ("", "1 of 2 loops is outside ±3.0 mm. 3 measurements are suspect."),
    ("--per-root-km 4", "1 of 2 loops is outside ±4.0 mm per root km. 2 measurements are suspect."),
    ("--per-root-km 4 -t 2", "Every loop closes within ±4.0 mm per root km (at least ±2.0 mm)."),
    (
      "--per-root-km 100 -t 0",
      "Every loop closes within ±100.0 mm per root km (at least ±0.0 mm).",
    ),
    (
      "--per-root-km 0.1",
      "2 of 2 loops are outside ±0.1 mm per root km. No single measurement explains that.",
    ),
  )

  with_tool(() => {
    expect run_command(options, input: quay).stderr == "{verdict} Nothing checks 1 dangling run.\n"
  })
}

test "--per-root-km is from 0.1 to 100, to a tenth" with scenarios {
  with_tool(() => {
    result = run_command(
      "--per-root-km {each("0", "-4", "0.05", "4.25", "100.1", "wide", "")}",
      input: quay,
    )
    expect result.exit_code == 2 and result.stdout == ""
  })
}

test "--per-root-km needs one column of good lengths" with scenarios {
  with_tool(() => {
    expect run_command("in.csv --per-root-km 4")
      == refusal(1, "line 1: the header must name the column length_km, which --per-root-km needs")
    expect run_command("--per-root-km 4", input: "{quay}Staff,Quay,2,450\n") == refusal(
      1,
      "line 8: length_km must be a number above 0 and at most 50, with at most 3 decimals",
    )
    doubled = run_command("--per-root-km 4", input: "length_km,{quay}")
    expect doubled.exit_code == 1 and doubled.stderr.contains("line 1")
  })
}

const sheet_header = "item,status,error_mm,allowed_mm,length_km,lines,route\n"

test "--sheet prints the closures in place of the picture" with scenarios {
  rows = """
    L1,ok,5.0,6.0,2.250,2 3 -4,Quay > Church > Bridge > Quay
    L2,out,-2.0,0.8,0.040,5 6,Quay > Gauge > Quay
    S1,suspect,,,0.020,5,Quay > Gauge
    S1,suspect,,,0.020,6,Gauge > Quay
    ,dangling,,,0.005,7,Gauge > Staff

    """

  with_tool(() => {
    expect run_command("--per-root-km 4 --sheet", input: quay) == CommandResult {
      stdout: sheet_header + rows,
      stderr: run_command("--per-root-km 4", input: quay).stderr,
    }
  })
}

test "--sheet with --out saves the picture too" with scenarios {
  rows = """
    L1,ok,5.0,6.0,2.250,2 3 -4,Quay > Church > Bridge > Quay
    L2,ok,-2.0,2.0,0.040,5 6,Quay > Gauge > Quay
    ,dangling,,,0.005,7,Gauge > Staff

    """

  with_tool(() => {
    scenarios.write_file("quay.csv", quay)
    drawn = run_command("quay.csv --per-root-km 4 --tolerance 2")
    expect run_command("quay.csv --per-root-km 4 --tolerance 2 --sheet --out quay.svg")
      == CommandResult { stdout: sheet_header + rows, stderr: drawn.stderr }
    expect read_file("quay.svg") == drawn.stdout
  })
}

test "an old picture is replaced, and making room in the chart leaves the sheet alone"
    with scenarios {
  input = samples.flat_file(samples.town())
  rows = """
    L1,ok,0.0,3.0,,7 -10 21 34 16,G > J > E > S > P > G
    L2,ok,0.0,3.0,,10 13 -32 -31,E > J > N > T > E
    L3,ok,0.0,3.0,,2 12 15,A > B > F > A
    L4,ok,0.0,3.0,,2 19 18,A > B > R > A
    L5,ok,0.0,3.0,,3 -30 -27,C > D > O > C
    L6,ok,0.0,3.0,,9 25 14,L > M > O > L
    L7,ok,0.0,3.0,,14 23 27,O > L > C > O
    L8,ok,0.0,3.0,,5 11,G > H > G
    L9,ok,0.0,3.0,,6 -26,G > I > G
    L10,ok,0.0,3.0,,9 24,L > M > L
    L11,ok,0.0,3.0,,10 20,E > J > E
    L12,ok,0.0,3.0,,15 22,F > A > F
    L13,ok,0.0,3.0,,28 29,L > E > L
    L14,ok,0.0,3.0,,32 33,T > N > T
    ,dangling,,,,4,E > F
    ,dangling,,,,8,F > K
    ,dangling,,,,17,A > Q

    """

  with_tool(() => {
    scenarios.write_file("town.svg", "<svg/>\n")
    result = run_command("--sheet --out town.svg", input: input)
    expect result.exit_code == 0 and result.stdout == sheet_header + rows
    expect read_file("town.svg") == run_command("", input: input).stdout
  })
}

test "a command that fails prints no sheet" with scenarios {
  (options, input, exit_code, reason) = each(
    (
      "--per-root-km 4",
      "from,to,rise_m,length_km\nA,B,1.0000,0.45\nB,A,-1.0200,450\n",
      1,
      "line 3",
    ),
    ("--per-root-km 4", triangle, 1, "length_km"),
    ("-o in.csv", triangle, 2, "overwrite"),
    ("-o no/out.svg", triangle, 3, "no/out.svg"),
  )

  with_tool(() => {
    result = run_command("--sheet {options}", input: input)
    expect result.exit_code == exit_code and result.stdout == "" and result.stderr.contains(reason)
  })
}

fn expect_sheet(options: Str, measurements: Str, rows: Str) {
  with_tool(() => {
    result = run_command("--sheet {options}", input: "from,to,rise_m,length_km\n{measurements}")
    expect result.exit_code == 0 and result.stdout == sheet_header + rows
  })
}

test "an error that equals an exact root passes, and a meter less fails it" with scenarios {
  measurements = """
    A,B,1.0021,0.245
    B,A,-1.0000,0.245
    C,D,1.0000,0.245
    C,D,1.0021,0.244

    """

  rows = """
    L1,ok,2.1,2.1,0.490,2 3,A > B > A
    L2,out,-2.1,2.0,0.489,4 -5,C > D > C
    S1,suspect,,,0.245,4,C > D
    S1,suspect,,,0.244,5,C > D

    """

  expect_sheet("--per-root-km 3", measurements, rows)
}

test "a suspect's two loops merge into one with a larger allowance" with scenarios {
  measurements = """
    A,B,1.0200,0.1
    B,C,0.5000,0.5
    C,A,-1.5000,0.5
    B,D,-0.3000,0.6
    D,A,-0.6941,0.6

    """

  rows = """
    L1,out,20.0,4.1,1.100,2 3 4,A > B > C > A
    L2,out,25.9,4.5,1.300,2 5 6,A > B > D > A
    S1,suspect,,,0.100,2,A > B

    """

  expect_sheet("--per-root-km 4", measurements, rows)
}

test "the loops are the shortest by distance, and not by runs" with scenarios {
  measurements = """
    A,C,1.0000,3
    A,B,0.4000,0.1
    B,C,0.6000,0.1
    C,D,-0.7000,0.1
    D,A,-0.2940,0.1

    """

  rows = """
    L1,out,6.0,2.5,0.400,3 4 5 6,A > B > C > D > A
    L2,ok,0.0,7.1,3.200,2 -4 -3,A > C > B > A
    S1,suspect,,,0.100,3,A > B
    S1,suspect,,,0.100,4,B > C
    S2,suspect,,,0.100,5,C > D
    S2,suspect,,,0.100,6,D > A

    """

  expect_sheet("--per-root-km 4", measurements, rows)
}

test "without --per-root-km, the lengths are neither read nor shown" with scenarios {
  measurements = """
    Staff,BM A,2.1435,
    BM A,Staff,-2.1434,about 30 m
    BM A,"Quay, North",1.3525,0.2
    "Quay, North",BM A,-1.3523,0.2
    BM A,Sensor,-2.2068,0
    Sensor,BM A,2.2068,0

    """

  rows = """
    L1,ok,0.1,3.0,,2 3,Staff > BM A > Staff
    L2,ok,0.2,3.0,,4 5,"BM A > Quay, North > BM A"
    L3,ok,0.0,3.0,,6 7,BM A > Sensor > BM A

    """

  expect_sheet("", measurements, rows)
}

test "a name keeps the very characters of its first spelling" with scenarios {
  input =
    "from,to,rise_m\n\u{fa19}\u{6238}, Cafe\u{301} ,1.0000\nCaf\u{e9},\u{795e}\u{6238},-1.0010\n"
  route = "\u{fa19}\u{6238} > Cafe\u{301} > \u{fa19}\u{6238}"
  with_tool(() => {
    expect run_command("--sheet", input: input).stdout
      == "{sheet_header}L1,ok,-1.0,3.0,,2 3,{route}\n"
  })
}

const pier = "from,to,rise_m\nQuay,Church,6.6590\nChurch,Bridge,-3.8364\nBridge,Quay,-2.8216\n"
  + "Quay,Pier,1.1443\nPier,Church,5.5113\nPier,Bridge,1.6763\nPier,Gauge,-1.6423\n"

test "--max-suspects lists the first suspects, and says how many more there are" with scenarios {
  loop_rows = """
    L1,ok,1.0,3.0,,2 3 4,Quay > Church > Bridge > Quay
    L2,out,3.4,3.0,,2 -6 -5,Quay > Church > Pier > Quay
    L3,ok,-1.0,3.0,,4 5 7,Bridge > Quay > Pier > Bridge

    """

  first = "S1,suspect,,,,2,Quay > Church\n"
  second = "S2,suspect,,,,5,Quay > Pier\n"
  (limit, suspect_rows) = each(
    (1, "{first},unlisted,,,,,2 more suspects\n"),
    (2, "{first}{second},unlisted,,,,,1 more suspect\n"),
    (3, "{first}{second}S3,suspect,,,,6,Pier > Church\n"),
  )

  with_tool(() => {
    expect run_command("--sheet --max-suspects {limit}", input: pier) == CommandResult {
      stdout: "{sheet_header}{loop_rows}{suspect_rows},dangling,,,,8,Pier > Gauge\n",
      stderr: "1 of 3 loops is outside ±3.0 mm. 3 measurements are suspect. "
        + "Nothing checks 1 dangling run.\n",
    }
  })
}

test "--max-suspects works with the other options" with scenarios {
  measurements = """
    from,to,rise_m,length_km
    A,C,1.0000,3.000
    A,B,0.4000,0.100
    B,C,0.6000,0.100
    C,D,-0.7000,0.100
    D,A,-0.2940,0.100

    """

  rows = """
    L1,out,6.0,2.5,0.400,3 4 5 6,A > B > C > D > A
    L2,ok,0.0,7.1,3.200,2 -4 -3,A > C > B > A
    S1,suspect,,,0.100,3,A > B
    S1,suspect,,,0.100,4,B > C
    ,unlisted,,,,,2 more suspects

    """

  options = "quay.csv --per-root-km 4 --max-suspects {each(2, 3)}"
  with_tool(() => {
    scenarios.write_file("quay.csv", measurements)
    expect run_command("{options} --sheet --out quay.svg") == CommandResult {
      stdout: sheet_header + rows,
      stderr: "1 of 2 loops is outside ±4.0 mm per root km. 4 measurements are suspect.\n",
    }

    drawn = run_command(options).stdout
    expect read_file("quay.svg") == drawn and drawn.contains(">2 more suspects</text>")
  })
}

test "--max-suspects adds nothing when every loop closes" with scenarios {
  rows = """
    L1,ok,1.0,3.4,,2 3 4,Quay > Church > Bridge > Quay
    L2,ok,3.4,3.4,,2 -6 -5,Quay > Church > Pier > Quay
    L3,ok,-1.0,3.4,,4 5 7,Bridge > Quay > Pier > Bridge
    ,dangling,,,,8,Pier > Gauge

    """

  with_tool(() => {
    expect run_command("--sheet --tolerance 3.4 --max-suspects 1000", input: pier)
      == CommandResult {
        stdout: sheet_header + rows,
        stderr: "Every loop closes within ±3.4 mm. Nothing checks 1 dangling run.\n",
      }
  })
}

test "--max-suspects adds nothing when no single measurement is to blame" with scenarios {
  input = "from,to,rise_m\nA,B,1.0000\nB,A,-1.0200\nC,D,0.5000\nD,C,-0.4900\n"
  with_tool(() => {
    expect run_command("--sheet --max-suspects 1", input: input) == CommandResult {
      stdout: "{sheet_header}L1,out,-20.0,3.0,,2 3,A > B > A\nL2,out,10.0,3.0,,4 5,C > D > C\n",
      stderr: "2 of 2 loops are outside ±3.0 mm. No single measurement explains that.\n",
    }
  })
}

test "--max-suspects is a whole number from 1 to 1000" with scenarios {
  limit = each("0", "1001", "-1", "1.5", "2.0", "few", "99999999999999999999", "")
  with_tool(() => {
    result = run_command("--sheet --max-suspects {limit}", input: pier)
    expect result.exit_code == 2
      and result.stdout == ""
      and result.stderr.contains("--max-suspects")
  })
}

const harbor: [u8] = embed "../examples/harbor.csv"

test "the README's example finds its one bad line" with scenarios {
  with_tool(() => {
    result = run_command("", input: harbor.utf8() else panic("the example is text"))
    expect result.stderr
      == "2 of 8 loops are outside ±3.0 mm. 1 measurement is suspect. "
        + "Nothing checks 3 dangling runs.\n"
    expect result.stdout.contains(">27 measurements − 21 marks + 2 networks = 8 loops<")
    expect result.stdout.contains(">+12.3 mm<")  // Lines 6 + 9 - 14 - 13, added by hand.
    expect result.stdout.contains(">line 9: North Quay → Pier Root, +0.4810 m</text>")
  })
}

test "a damaged file is drawn or refused, and never crashes" (position: u8, byte: u8?)
    with scenarios {
  var input = copy triangle.bytes
  at = Int(position) % input.size
  if byte is some(new_byte) { input[at] = new_byte } else { input.truncate(at) }
  with_tool(() => {
    scenarios.write_file("damaged.csv", input)
    result = run_command("damaged.csv")
    expect result.exit_code == if result.stdout.is_empty() { 1 } else { 0 }
    expect result.exit_code == 0 or result.stderr.contains("line ")
  })
}
