// How --max-suspects shortens the lists.
import server/scenarios { CommandResult, read_file, run_command }
import ../main { sheet_header, with_tool }

const pier: Str = embed "../../examples/pier.csv"

test "--max-suspects lists the first suspects, and says how many more there are" with scenarios {
  loop_rows = """
    L1,ok,1.0,3.0,,2 3 4,Quay > Church > Bridge > Quay
    L2,out,3.4,3.0,,2 -6 -5,Quay > Church > Pier > Quay
    L3,ok,-1.0,3.0,,4 5 7,Bridge > Quay > Pier > Bridge

    """

  first = "S1,suspect,,,,2,Quay > Church\n"
  second = "S2,suspect,,,,5,Quay > Pier\n"
  (limit, suspect_rows) = each(
    (1, "{first},unlisted,,,,,2 more suspects\n"),
    (2, "{first}{second},unlisted,,,,,1 more suspect\n"),
    (3, "{first}{second}S3,suspect,,,,6,Pier > Church\n"),
  )

  with_tool(() => {
    expect run_command("--sheet --max-suspects {limit}", input: pier) == CommandResult {
      stdout: "{sheet_header}{loop_rows}{suspect_rows},dangling,,,,8,Pier > Gauge\n",
      stderr: "1 of 3 loops is outside ±3.0 mm. 3 measurements are suspect. "
        + "Nothing checks 1 dangling run.\n",
    }
  })
}

test "--max-suspects gives only the count if the first group is too large" with scenarios {
  input = "from,to,rise_m\nQuay,Church,6.6590\nChurch,Bridge,-3.8358\nQuay,Bridge,2.8198\n"
    + "Bridge,Pier,-1.6763\nPier,Quay,-1.1450\n"
  rows = """
    L1,out,3.4,3.0,,2 3 -4,Quay > Church > Bridge > Quay
    L2,ok,-1.5,3.0,,4 5 6,Quay > Bridge > Pier > Quay
    ,unlisted,,,,,3 more suspects

    """

  with_tool(() => {
    expect run_command("--sheet --max-suspects 1", input: input) == CommandResult {
      stdout: sheet_header + rows,
      stderr: "1 of 2 loops is outside ±3.0 mm. 3 measurements are suspect.\n",
    }
  })
}

test "--max-suspects works with the other options" with scenarios {
  measurements = """
    from,to,rise_m,length_km
    A,C,1.0000,3.000
    A,B,0.4000,0.100
    B,C,0.6000,0.100
    C,D,-0.7000,0.100
    D,A,-0.2940,0.100

    """

  rows = """
    L1,out,6.0,2.5,0.400,3 4 5 6,A > B > C > D > A
    L2,ok,0.0,7.1,3.200,2 -4 -3,A > C > B > A
    S1,suspect,,,0.100,3,A > B
    S1,suspect,,,0.100,4,B > C
    ,unlisted,,,,,2 more suspects

    """

  options = "quay.csv --per-root-km 4 --max-suspects {each(2, 3)}"
  with_tool(() => {
    scenarios.write_file("quay.csv", measurements)
    expect run_command("{options} --sheet --out quay.svg") == CommandResult {
      stdout: sheet_header + rows,
      stderr: "1 of 2 loops is outside ±4.0 mm per root km. 4 measurements are suspect.\n",
    }

    drawn = run_command(options).stdout
    expect read_file("quay.svg") == drawn and drawn.contains(">2 more suspects</text>")
  })
}

test "--max-suspects adds nothing when every loop closes" with scenarios {
  rows = """
    L1,ok,1.0,3.4,,2 3 4,Quay > Church > Bridge > Quay
    L2,ok,3.4,3.4,,2 -6 -5,Quay > Church > Pier > Quay
    L3,ok,-1.0,3.4,,4 5 7,Bridge > Quay > Pier > Bridge
    ,dangling,,,,8,Pier > Gauge

    """

  with_tool(() => {
    expect run_command("--sheet --tolerance 3.4 --max-suspects 1000", input: pier)
      == CommandResult {
        stdout: sheet_header + rows,
        stderr: "Every loop closes within ±3.4 mm. Nothing checks 1 dangling run.\n",
      }
  })
}

test "--max-suspects adds nothing when no single measurement is to blame" with scenarios {
  input = "from,to,rise_m\nA,B,1.0000\nB,A,-1.0200\nC,D,0.5000\nD,C,-0.4900\n"
  with_tool(() => {
    expect run_command("--sheet --max-suspects 1", input: input) == CommandResult {
      stdout: "{sheet_header}L1,out,-20.0,3.0,,2 3,A > B > A\nL2,out,10.0,3.0,,4 5,C > D > C\n",
      stderr: "2 of 2 loops are outside ±3.0 mm. No single measurement explains that.\n",
    }
  })
}

test "--max-suspects is a whole number from 1 to 1000" with scenarios {
  limit = each("0", "1001", "-1", "1.5", "2.0", "few", "99999999999999999999", "")
  with_tool(() => {
    result = run_command("--sheet --max-suspects {limit}", input: pier)
    expect result.exit_code == 2
      and result.stdout == ""
      and result.stderr.contains("--max-suspects")
  })
}
