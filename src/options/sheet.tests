// What --sheet prints.
import server/scenarios { CommandResult, run_command }
import ../main { quay, sheet_header, with_tool }

test "--sheet prints the closures in place of the picture" with scenarios {
  rows = """
    L1,ok,5.0,6.0,2.250,2 3 -4,Quay > Church > Bridge > Quay
    L2,out,-2.0,0.8,0.040,5 6,Quay > Gauge > Quay
    S1,suspect,,,0.020,5,Quay > Gauge
    S1,suspect,,,0.020,6,Gauge > Quay
    ,dangling,,,0.005,7,Gauge > Staff

    """

  with_tool(() => {
    expect run_command("--per-root-km 4 --sheet", input: quay) == CommandResult {
      stdout: sheet_header + rows,
      stderr: run_command("--per-root-km 4", input: quay).stderr,
    }
  })
}

test "a name keeps the very characters of its first spelling" with scenarios {
  input =
    "from,to,rise_m\n\u{fa19}\u{6238}, Cafe\u{301} ,1.0000\nCaf\u{e9},\u{795e}\u{6238},-1.0010\n"
  route = "\u{fa19}\u{6238} > Cafe\u{301} > \u{fa19}\u{6238}"
  with_tool(() => {
    expect run_command("--sheet", input: input).stdout
      == "{sheet_header}L1,ok,-1.0,3.0,,2 3,{route}\n"
  })
}
