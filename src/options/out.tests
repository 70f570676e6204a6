// What --out saves, and which files it spares.
import random
import server/scenarios { CommandResult, read_file, run_command }
import ../main { quay, refusal, sheet_header, triangle, with_tool }
import ../samples

fn refusal_to_overwrite() -> CommandResult { refusal(2, "--out would overwrite the measurements") }

test "--out never replaces the measurements, however they arrive" with scenarios {
  (file, input) = each(("in.csv", ""), ("./in.csv", ""), ("", triangle))
  with_tool(() => {
    expect run_command("{file} -o {each("in.csv", "./in.csv")}", input: input)
      == refusal_to_overwrite()
    expect read_file("in.csv") == triangle
  })
}

test "--out spares a survey of which only a part was piped in" with scenarios {
  part = "from,to,rise_m\nQuay,Church,6.6576\nChurch,Bridge,-3.8358\nBridge,Quay,-2.8208\n"
  whole = "{part}Quay,Gauge,-1.6423\n"
  rows = "L1,ok,1.0,3.0,,2 3 4,Quay > Church > Bridge > Quay\n,dangling,,,,5,Quay > Gauge\n"
  with_tool(() => {
    scenarios.write_file("survey.csv", whole)
    expect run_command("--sheet --out survey.csv", input: part) == refusal_to_overwrite()
    expect read_file("survey.csv") == whole
    expect run_command("survey.csv --sheet").stdout == sheet_header + rows
  })
}

test "--out replaces a file that isn't a survey, however the measurements arrive" with scenarios {
  (file, input) = each(("in.csv", ""), ("./in.csv", ""), ("", triangle))
  same_size = triangle.replace("from", "form")
  with_tool(() => {
    scenarios.write_file("out.svg", each("", "<svg/>", same_size))
    expect run_command("{file} -o out.svg", input: input).exit_code == 0
    expect read_file("out.svg") == run_command("in.csv").stdout
  })
}

// A header with these columns and perhaps others, in any order and spelling that the input's can
// have.
fn header_with(columns: [Str], edit rng: random.Rng) -> Text {
  others: List<Text> = ["", "note", "\"Date,\nleveled\"", "\"from,to,rise_m\"", "x".repeat(70_000)]
  var headings = List.filled_by(rng.below(3), _ => others[rng.below(others.size)])
  for name in columns {
    spellings: List<Text> = [name, " {name} ", "\"{name}\"", name.upper_ascii()]
    headings.push(spellings[rng.below(spellings.size)])
  }

  rng.shuffle(edit headings)
  starts: List<Text> = ["", "\u{feff}", "\n\r\n", "\u{feff}\n"]
  starts[rng.below(starts.size)] + headings.join(",")
}

test "--out spares a file exactly when its header has the three columns" (seed: u64)
    with scenarios {
  var rng = random.new(seed)
  rests: List<List<u8>> = [
    [],
    concat(["\r\nA,B,1\r\n"]),
    concat(["\n\"A,B\n"]),
    concat(["\nM", [0xf4], "le,B,1\n"]),
    concat(["\nfrom,to,rise_m\nA,B,1\n"]),
  ]

  is_survey = rng.below(2) == 0
  var columns: List<Str> = ["from", "to", "rise_m"]
  if not is_survey { columns[rng.below(3)] = "rise" }
  existing = concat([header_with(columns, edit rng), rests[rng.below(rests.size)]])
  with_tool(() => {
    scenarios.write_file("out", existing)
    result = run_command("in.csv --sheet -o out")
    if is_survey {
      expect result == refusal_to_overwrite()
      expect scenarios.read_file_bytes("out") == existing
    } else {
      expect result.exit_code == 0 and read_file("out") == run_command("in.csv").stdout
    }
  })
}

test "--out spares a survey whose header has a flaw of its own" with scenarios {
  existing = each(
    concat(["from,to,rise_m,to\nA,B,1,B\n"]),
    concat(["from,to,rise_m,m", [0xe9], "t", [0xe9], "o\nA,B,1,\n"]),
    concat(["from,to,rise_m,\"note\nA,B,1,\"\n"]),
    concat(["\"from\",to,rise_m,\"note\nA,B,1,\n"]),
    concat(["\nfrom,to,rise_m,pipe 6\"\nA,B,1,\n"]),
    concat(["from,to,rise_m\rA,B,1\r"]),
  )

  with_tool(() => {
    scenarios.write_file("out", existing)
    expect run_command("in.csv -o out") == refusal_to_overwrite()
    expect scenarios.read_file_bytes("out") == existing
  })
}

const gauge_tie = "from,to,rise_m\nQuay,Gauge,-1.6423\nGauge,Quay,1.6420\n"

test "an older survey is left untouched, and no sheet is printed" with scenarios {
  older = "From,To,Rise_m,To\nQuay,Church,6.6576,Church\n"
  with_tool(() => {
    scenarios.write_file("old.csv", older)
    expect run_command("--sheet --out old.csv", input: gauge_tie) == refusal_to_overwrite()
    expect read_file("old.csv") == older
  })
}

test "a failed save is reported by the file's name" with scenarios {
  with_tool(() => {
    result = run_command("{each("in.csv", "--sheet")} --out missing/chart.svg", input: gauge_tie)
    expect result.exit_code == 3 and result.stdout == ""
    expect result.stderr.contains("missing/chart.svg")
  })
}

test "--sheet with --out saves the picture too" with scenarios {
  rows = """
    L1,ok,5.0,6.0,2.250,2 3 -4,Quay > Church > Bridge > Quay
    L2,ok,-2.0,2.0,0.040,5 6,Quay > Gauge > Quay
    ,dangling,,,0.005,7,Gauge > Staff

    """

  with_tool(() => {
    scenarios.write_file("quay.csv", quay)
    drawn = run_command("quay.csv --per-root-km 4 --tolerance 2")
    expect run_command("quay.csv --per-root-km 4 --tolerance 2 --sheet --out quay.svg")
      == CommandResult { stdout: sheet_header + rows, stderr: drawn.stderr }
    expect read_file("quay.svg") == drawn.stdout
  })
}

test "an old picture is replaced, and making room in the chart leaves the sheet alone"
    with scenarios {
  input = samples.flat_file(samples.town())
  rows = """
    L1,ok,0.0,3.0,,7 -10 21 34 16,G > J > E > S > P > G
    L2,ok,0.0,3.0,,10 13 -32 -31,E > J > N > T > E
    L3,ok,0.0,3.0,,2 12 15,A > B > F > A
    L4,ok,0.0,3.0,,2 19 18,A > B > R > A
    L5,ok,0.0,3.0,,3 -30 -27,C > D > O > C
    L6,ok,0.0,3.0,,9 25 14,L > M > O > L
    L7,ok,0.0,3.0,,14 23 27,O > L > C > O
    L8,ok,0.0,3.0,,5 11,G > H > G
    L9,ok,0.0,3.0,,6 -26,G > I > G
    L10,ok,0.0,3.0,,9 24,L > M > L
    L11,ok,0.0,3.0,,10 20,E > J > E
    L12,ok,0.0,3.0,,15 22,F > A > F
    L13,ok,0.0,3.0,,28 29,L > E > L
    L14,ok,0.0,3.0,,32 33,T > N > T
    ,dangling,,,,4,E > F
    ,dangling,,,,8,F > K
    ,dangling,,,,17,A > Q

    """

  with_tool(() => {
    scenarios.write_file("town.svg", "<svg/>\n")
    result = run_command("--sheet --out town.svg", input: input)
    expect result.exit_code == 0 and result.stdout == sheet_header + rows
    expect read_file("town.svg") == run_command("", input: input).stdout
  })
}

test "a command that fails prints no sheet" with scenarios {
  (options, input, exit_code, reason) = each(
    (
      "--per-root-km 4",
      "from,to,rise_m,length_km\nA,B,1.0000,0.45\nB,A,-1.0200,450\n",
      1,
      "line 3",
    ),
    ("--per-root-km 4", triangle, 1, "length_km"),
    ("-o in.csv", triangle, 2, "overwrite"),
    ("-o no/out.svg", triangle, 3, "no/out.svg"),
  )

  with_tool(() => {
    result = run_command("--sheet {options}", input: input)
    expect result.exit_code == exit_code and result.stdout == "" and result.stderr.contains(reason)
  })
}
