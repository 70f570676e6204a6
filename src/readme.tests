import server/scenarios { read_file, run_command }
import ./main { with_tool }

const readme: Str = embed "../README.md"
const examples = embed "../examples/"

fn output_of(command: Str) -> Text {
  if command.strip_prefix("cat ") is some(name) {
    return read_file(name) else panic("there's no such example")
  }

  result = run_command(command.strip_prefix("tmp/main ") else panic("it's another command"))
  expect result.exit_code == 0
  result.stdout + result.stderr
}

test "each of the README's commands prints what's shown below it" with scenarios {
  sessions = readme.split_text("\n\n").filter_map(block => block.strip_prefix("    $ "))
  expect not sessions.is_empty()
  with_tool(() => {
    for (name, contents) in examples { scenarios.write_file("examples/{name}", contents) }
    scenarios.write_file("tmp/main", "")
    for session in sessions {
      (command, some(shown)) = session.cut('\n') else panic("no output is shown")
      expect output_of(command).lines() == shown.lines().map(line => line.trim_start())
    }
  })
}
