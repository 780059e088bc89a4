// These tests run the real main on a simulated machine.
import server/scenarios { CommandResult, run_command }

const row = """
  screen main
    first "First" right=second
    second left=first
  """

fn with_tool(scene: fn()) {
  scenarios.run(main, autostart: false, files: [("row.map", row), ("bad.map", "\nrow")], scene)
}

test "a design is read" with scenarios {
  with_tool(() => {
    expect run_command("row.map") == CommandResult { stdout: "2 elements\n" }
  })
}

test "input that can't be used exits with 2" with scenarios {
  with_tool(() => {
    expect run_command("x")
      == CommandResult { exit_code: 2, stderr: "navmatch: x: no such file or folder\n" }
    expect run_command("bad.map") == CommandResult {
      exit_code: 2,
      stderr: "navmatch: bad.map:2: expected `keys KEY...`, `screen NAME` or an indented element\n",
    }

    expect run_command("").exit_code == 2
  })
}
