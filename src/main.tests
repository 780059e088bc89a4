// These tests run the real main on a simulated machine.
import json
import server/scenarios { CommandResult, run_command, write_file }
import ./samples

const row = """
  keys left right
  screen main
    first "First" right=second
    second left=first right=third
    third "Third" left=second
  """

fn with_tool(scene: fn()) {
  scenarios.run(main, autostart: false, files: [("row.map", row)], scene)
}

fn run_on(recording: Str, options: Str = "") -> CommandResult {
  write_file("a.rec", recording)
  run_command("row.map a.rec {options}")
}

test "untested moves alone exit with 0" with scenarios {
  with_tool(() => {
    expect run_on("start 7\nright 8") == CommandResult {
      stdout: """
        Elements
          first   -  #7 at a.rec:1
          second  -  #8 at a.rec:2

        Untested moves
          first   left        at the start
          second  left right  after: right
          third   left right  never reached

        0 wrong moves, 0 extra stops, 5 of 6 moves untested

        """,
    }
  })
}

test "faults are printed with their keys, and exit with 1" with scenarios {
  with_tool(() => {
    recording = """
      start 7 "First"
      left 9 "Third"
      left 8
      left 8
      left 8
      right 5 "Advert"
      right 4 "Offer"
      """
    expect run_on(recording) == CommandResult {
      exit_code: 1,
      stdout: """
        Elements
          first    "First"   #7 at a.rec:1
          second   -         #8 at a.rec:3
          third    "Third"   #9 at a.rec:2
          (extra)  "Advert"  #5 at a.rec:6
          (extra)  "Offer"   #4 at a.rec:7

        Untested moves
          first  right  at the start
          third  right  after: left

        Wrong moves
          left on first should stay put, but went to third
            keys: left
            seen: a.rec:2
          left on second should go to first, but stayed put
            keys: left left left
            seen: a.rec:4 and 1 more time

        Extra stops
          right on second should go to third, but stopped on #5 "Advert"
            keys: left left right
            seen: a.rec:6
          right on #5 "Advert" stopped on #4 "Offer"
            keys: left left right right
            seen: a.rec:7

        2 wrong moves, 2 extra stops, 2 of 6 moves untested

        """,
    }
  })
}

test "a fault that didn't always happen says how to replay its session" with scenarios {
  with_tool(() => {
    recording = """
      start 1
      right 2
      right 3 "Third"
      left 2
      left 1
      right 3
      """
    expect run_on(recording).stdout.contains("""
      Wrong moves
        right on first should go to second, but went to third
          keys: right
          seen: a.rec:6
          these keys don't always do the same; if need be, repeat 5 keys from a.rec:1

      """)
  })
}

test "a dialog is listed for each element that opened it" with scenarios {
  with_tool(() => {
    write_file("cinema.map", samples.cinema)
    write_file("a.rec", "start 1\nok 5\nback 1\nright 2\nok 5")
    expect run_command("cinema.map a.rec").stdout
      .contains("  play from a  -  #5 at a.rec:2\n  play from b  -  #5 at a.rec:2\n")
  })
}

test "the report can be printed as JSON" with scenarios {
  with_tool(() => {
    result = run_on("start 7 \"First\"\nright 7", options: "--json")
    first = `{"name":"first","label":"First","opened_from":null,"numbers":[{"number":"7","first_seen":"a.rec:1"}]}`
    expect result.exit_code == 1
    expect json.equals(result.stdout, """
      \{
        "elements": [{first}],
        "wrong_moves": [\{
          "from": {first}, "key": "right", "expected": "second", "to": {first},
          "keys": ["right"], "seen": ["a.rec:2"], "replay": null
        }],
        "extra_stops": [],
        "untested": [
          \{"element": "first", "keys": ["left"], "reached_by": []},
          \{"element": "second", "keys": ["left", "right"], "reached_by": null},
          \{"element": "third", "keys": ["left", "right"], "reached_by": null}
        ],
        "designed_moves": 6
      }
      """)
  })
}

test "a label can't send escape codes to the terminal" with scenarios {
  with_tool(() => {
    printed = run_on("start 1\nleft 2 \"\u{1b}[2J\"").stdout
    expect printed.contains("stopped on #2") and not printed.contains("\u{1b}")
  })
}

test "input that can't be used exits with 2" with scenarios {
  with_tool(() => {
    expect run_command("row.map x")
      == CommandResult { exit_code: 2, stderr: "navmatch: x: no such file or folder\n" }
    expect run_on("start 1\nup 2") == CommandResult {
      exit_code: 2,
      stderr: "navmatch: a.rec:2: `up` isn't one of the design's keys\n",
    }

    expect run_command("row.map").exit_code == 2
  })
}
