// What --sheet prints.
import server/scenarios { CommandResult, run_command }
import ../main { quay, sheet_header, with_tool }

test "--sheet prints the closures in place of the picture" with scenarios {
  rows = """
    L1,ok,5.0,6.0,2.250,2 3 -4,Quay > Church > Bridge > Quay
    L2,out,-2.0,0.8,0.040,5 6,Quay > Gauge > Quay
    S1,suspect,,,0.020,5,Quay > Gauge
    S1,suspect,,,0.020,6,Gauge > Quay
    ,dangling,,,0.005,7,Gauge > Staff

    """

  with_tool(() => {
    expect run_command("--per-root-km 4 --sheet", input: quay) == CommandResult {
      stdout: sheet_header + rows,
      stderr: run_command("--per-root-km 4", input: quay).stderr,
    }
  })
}

test "a name keeps the very characters of its first spelling" with scenarios {
  input =
    "from,to,rise_m\n\u{fa19}\u{6238}, Cafe\u{301} ,1.0000\nCaf\u{e9},\u{795e}\u{6238},-1.0010\n"
  route = "\u{fa19}\u{6238} > Cafe\u{301} > \u{fa19}\u{6238}"
  with_tool(() => {
    expect run_command("--sheet", input: input).stdout
      == "{sheet_header}L1,ok,-1.0,3.0,,2 3,{route}\n"
  })
}

test "a spreadsheet's export gives a sheet with its own line numbers" with scenarios {
  input = "\u{feff}Crew, Rise_m ,To,From\r\nAnn,+6.657600,Church,Quay\r\n\r\n"
    + "Ann,-3.8358,Bridge,Church\r\nBo,2.8208,Bridge,Quay\r\n"
  with_tool(() => {
    expect run_command("--sheet", input: input) == CommandResult {
      stdout: "{sheet_header}L1,ok,1.0,3.0,,2 4 -5,Quay > Church > Bridge > Quay\n",
      stderr: "Every loop closes within ±3.0 mm.\n",
    }
  })
}

test "repeats are compared with the first, so their order can change the verdict" with scenarios {
  (first, second, rows, verdict) = each(
    (
      "1.0000",
      "1.0030",
      "L1,ok,-3.0,3.0,,2 -3,Quay > Gauge > Quay\nL2,ok,3.0,3.0,,2 -4,Quay > Gauge > Quay\n",
      "Every loop closes within ±3.0 mm.\n",
    ),
    (
      "1.0030",
      "1.0000",
      "L1,ok,3.0,3.0,,2 -3,Quay > Gauge > Quay\nL2,out,6.0,3.0,,2 -4,Quay > Gauge > Quay\n"
        + "S1,suspect,,,,2,Quay > Gauge\nS2,suspect,,,,4,Quay > Gauge\n",
      "1 of 2 loops is outside ±3.0 mm. 2 measurements are suspect.\n",
    ),
  )

  input = "from,to,rise_m\nQuay,Gauge,{first}\nQuay,Gauge,{second}\nQuay,Gauge,0.9970\n"
  with_tool(() => {
    expect run_command("--sheet", input: input)
      == CommandResult { stdout: sheet_header + rows, stderr: verdict }
  })
}

test "case tells marks apart, spacing doesn't, and only the picture replaces U+FFFE or U+FFFF"
    with scenarios {
  staff = each("Staff\u{fffe}", "Staff\u{ffff}")
  input = "from,to,rise_m\nNorth  Quay,BM1,1.2000\nbm1,North\u{a0}Quay,-1.2000\n"
    + "North Quay\u{200b},{staff},-0.5000\n"
  rows = """
    ,dangling,,,,2,North  Quay > BM1
    ,dangling,,,,3,bm1 > North  Quay
    ,dangling,,,,4,North  Quay > {staff}

    """

  with_tool(() => {
    expect run_command("--sheet", input: input) == CommandResult {
      stdout: sheet_header + rows,
      stderr: "There are no loops. Nothing checks 3 dangling runs.\n",
    }

    drawn = run_command("", input: input).stdout
    expect drawn.contains(">Staff\u{fffd}</text>") and not drawn.contains(staff)
  })
}
