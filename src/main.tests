// These tests run the real main on a simulated machine.
import server/scenarios { CommandResult, run_command }

const row = """
  screen main
    first "First" right=second
    second left=first
  """

fn with_tool(scene: fn()) {
  scenarios.run(
    main,
    autostart: false,
    files: [("row.map", row), ("bad.map", "\nrow"), ("good.rec", "start 1\nright 2")],
    scene,
  )
}

test "a design and a recording are read" with scenarios {
  with_tool(() => {
    expect run_command("row.map good.rec") == CommandResult { stdout: "1 move\n" }
  })
}

test "input that can't be used exits with 2" with scenarios {
  with_tool(() => {
    expect run_command("row.map x")
      == CommandResult { exit_code: 2, stderr: "navmatch: x: no such file or folder\n" }
    expect run_command("bad.map good.rec") == CommandResult {
      exit_code: 2,
      stderr: "navmatch: bad.map:2: expected `keys KEY...`, `screen NAME` or an indented element\n",
    }

    expect run_command("row.map").exit_code == 2
  })
}
