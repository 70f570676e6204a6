// How --tolerance and --per-root-km judge the loops.
import server/scenarios { run_command }
import ../main { quay, refusal, sheet_header, with_tool }

test "the tolerance is in millimeters, to a tenth" with scenarios {
  with_tool(() => {
    expect run_command("in.csv -t 4").stderr == "Every loop closes within ±4.0 mm.\n"
    expect run_command("in.csv --tolerance 3.9").stderr.contains("outside ±3.9 mm")
    expect run_command("in.csv --tolerance {each("-1", "3.95", "wide")}").exit_code == 2
  })
}

test "--per-root-km judges by length, and has a least allowance only if it's given" with scenarios {
  (options, verdict) = each(
    ("", "1 of 2 loops is outside ±3.0 mm. 3 measurements are suspect."),
    ("--per-root-km 4", "1 of 2 loops is outside ±4.0 mm per root km. 2 measurements are suspect."),
    ("--per-root-km 4 -t 2", "Every loop closes within ±4.0 mm per root km (at least ±2.0 mm)."),
    (
      "--per-root-km 100 -t 0",
      "Every loop closes within ±100.0 mm per root km (at least ±0.0 mm).",
    ),
    (
      "--per-root-km 0.1",
      "2 of 2 loops are outside ±0.1 mm per root km. No single measurement explains that.",
    ),
  )

  with_tool(() => {
    expect run_command(options, input: quay).stderr == "{verdict} Nothing checks 1 dangling run.\n"
  })
}

test "--per-root-km is from 0.1 to 100, to a tenth" with scenarios {
  with_tool(() => {
    result = run_command(
      "--per-root-km {each("0", "-4", "0.05", "4.25", "100.1", "wide", "")}",
      input: quay,
    )
    expect result.exit_code == 2 and result.stdout == ""
  })
}

test "--per-root-km needs one column of good lengths" with scenarios {
  with_tool(() => {
    expect run_command("in.csv --per-root-km 4")
      == refusal(1, "line 1: the header must name the column length_km, which --per-root-km needs")
    expect run_command("--per-root-km 4", input: "{quay}Staff,Quay,2,450\n") == refusal(
      1,
      "line 8: length_km must be a number above 0 and at most 50, with at most 3 decimals",
    )
    doubled = run_command("--per-root-km 4", input: "length_km,{quay}")
    expect doubled.exit_code == 1 and doubled.stderr.contains("line 1")
  })
}

fn expect_sheet(options: Str, measurements: Str, rows: Str) {
  with_tool(() => {
    result = run_command("--sheet {options}", input: "from,to,rise_m,length_km\n{measurements}")
    expect result.exit_code == 0 and result.stdout == sheet_header + rows
  })
}

test "an error that equals an exact root passes, and a meter less fails it" with scenarios {
  measurements = """
    A,B,1.0021,0.245
    B,A,-1.0000,0.245
    C,D,1.0000,0.245
    C,D,1.0021,0.244

    """

  rows = """
    L1,ok,2.1,2.1,0.490,2 3,A > B > A
    L2,out,-2.1,2.0,0.489,4 -5,C > D > C
    S1,suspect,,,0.245,4,C > D
    S1,suspect,,,0.244,5,C > D

    """

  expect_sheet("--per-root-km 3", measurements, rows)
}

test "a suspect's two loops merge into one with a larger allowance" with scenarios {
  measurements = """
    A,B,1.0200,0.1
    B,C,0.5000,0.5
    C,A,-1.5000,0.5
    B,D,-0.3000,0.6
    D,A,-0.6941,0.6

    """

  rows = """
    L1,out,20.0,4.1,1.100,2 3 4,A > B > C > A
    L2,out,25.9,4.5,1.300,2 5 6,A > B > D > A
    S1,suspect,,,0.100,2,A > B

    """

  expect_sheet("--per-root-km 4", measurements, rows)
}

test "the loops are the shortest by distance, and not by runs" with scenarios {
  measurements = """
    A,C,1.0000,3
    A,B,0.4000,0.1
    B,C,0.6000,0.1
    C,D,-0.7000,0.1
    D,A,-0.2940,0.1

    """

  rows = """
    L1,out,6.0,2.5,0.400,3 4 5 6,A > B > C > D > A
    L2,ok,0.0,7.1,3.200,2 -4 -3,A > C > B > A
    S1,suspect,,,0.100,3,A > B
    S1,suspect,,,0.100,4,B > C
    S2,suspect,,,0.100,5,C > D
    S2,suspect,,,0.100,6,D > A

    """

  expect_sheet("--per-root-km 4", measurements, rows)
}

test "without --per-root-km, the lengths are neither read nor shown" with scenarios {
  measurements = """
    Staff,BM A,2.1435,
    BM A,Staff,-2.1434,about 30 m
    BM A,"Quay, North",1.3525,0.2
    "Quay, North",BM A,-1.3523,0.2
    BM A,Sensor,-2.2068,0
    Sensor,BM A,2.2068,0

    """

  rows = """
    L1,ok,0.1,3.0,,2 3,Staff > BM A > Staff
    L2,ok,0.2,3.0,,4 5,"BM A > Quay, North > BM A"
    L3,ok,0.0,3.0,,6 7,BM A > Sensor > BM A

    """

  expect_sheet("", measurements, rows)
}
