// These tests run the real main on a simulated machine.
import json
import server/scenarios { CommandResult, run_command, write_file }
import ./samples

const row = """
  keys left right
  screen main
    first "First" right=second
    second left=first right=third
    third "Third" left=second
  """

fn with_tool(scene: fn()) {
  scenarios.run(main, autostart: false, files: [("row.map", row)], scene)
}

fn run_on(recording: Str, options: Str = "") -> CommandResult {
  write_file("a.rec", recording)
  run_command("row.map a.rec {options}")
}

test "untested moves alone exit with 0" with scenarios {
  with_tool(() => {
    expect run_on("start 7\nright 8") == CommandResult {
      stdout: """
        Elements
          first   -  #7 at a.rec:1
          second  -  #8 at a.rec:2

        Untested moves
          first   left        at the start
          second  left right  after: right
          third   left right  never reached

        0 wrong moves, 0 extra stops, 5 of 6 moves untested

        """,
    }
  })
}

test "faults are printed with their keys, and exit with 1" with scenarios {
  with_tool(() => {
    recording = """
      start 7 "First"
      left 9 "Third"
      left 8
      left 8
      left 8
      right 5 "Advert"
      right 4 "Offer"
      """
    expect run_on(recording) == CommandResult {
      exit_code: 1,
      stdout: """
        Elements
          first    "First"   #7 at a.rec:1
          second   -         #8 at a.rec:3
          third    "Third"   #9 at a.rec:2
          (extra)  "Advert"  #5 at a.rec:6
          (extra)  "Offer"   #4 at a.rec:7

        Untested moves
          first  right  at the start
          third  right  after: left

        Wrong moves
          left on first should stay put, but went to third
            keys: left
            seen: a.rec:2
          left on second should go to first, but stayed put
            keys: left left left
            seen: a.rec:4 and 1 more time

        Extra stops
          right on second should go to third, but stopped on #5 "Advert"
            keys: left left right
            seen: a.rec:6
          right on #5 "Advert" stopped on #4 "Offer"
            keys: left left right right
            seen: a.rec:7

        2 wrong moves, 2 extra stops, 2 of 6 moves untested

        """,
    }
  })
}

test "a fault that didn't always happen says how to replay its session" with scenarios {
  with_tool(() => {
    recording = """
      start 1
      right 2
      right 3 "Third"
      left 2
      left 1
      right 3
      """
    expect run_on(recording).stdout.contains("""
      Wrong moves
        right on first should go to second, but went to third
          keys: right
          seen: a.rec:6
          these keys don't always do the same; if need be, repeat 5 keys from a.rec:1

      """)
  })
}

test "a dialog is listed for each element that opened it" with scenarios {
  with_tool(() => {
    write_file("cinema.map", samples.cinema)
    write_file("a.rec", "start 1\nok 5\nback 1\nright 2\nok 5")
    expect run_command("cinema.map a.rec").stdout
      .contains("  play from a  -  #5 at a.rec:2\n  play from b  -  #5 at a.rec:2\n")
  })
}

test "the report can be printed as JSON" with scenarios {
  with_tool(() => {
    result = run_on("start 7 \"First\"\nright 7", options: "--json")
    first = `{"name":"first","label":"First","opened_from":null,"numbers":[{"number":"7","first_seen":"a.rec:1"}]}`
    expect result.exit_code == 1
    expect json.equals(result.stdout, """
      \{
        "elements": [{first}],
        "wrong_moves": [\{
          "from": {first}, "key": "right", "expected": "second", "to": {first},
          "keys": ["right"], "seen": ["a.rec:2"], "replay": null
        }],
        "extra_stops": [],
        "untested": [
          \{"element": "first", "keys": ["left"], "reached_by": []},
          \{"element": "second", "keys": ["left", "right"], "reached_by": null},
          \{"element": "third", "keys": ["left", "right"], "reached_by": null}
        ],
        "designed_moves": 6
      }
      """)
  })
}

test "a label can't send escape codes to the terminal" with scenarios {
  with_tool(() => {
    printed = run_on("start 1\nleft 2 \"\u{1b}[2J\"").stdout
    expect printed.contains("stopped on #2") and not printed.contains("\u{1b}")
  })
}

test "input that can't be used exits with 2" with scenarios {
  with_tool(() => {
    expect run_command("row.map x")
      == CommandResult { exit_code: 2, stderr: "navmatch: x: no such file or folder\n" }
    expect run_on("start 1\nup 2") == CommandResult {
      exit_code: 2,
      stderr: "navmatch: a.rec:2: `up` isn't one of the design's keys\n",
    }

    expect run_command("row.map").exit_code == 2
  })
}

// In `recording`, a comma ends a line, and labels are in single quotes.
fn expect_on_films(recording: Str, exit_code: u8, stdout: Text) {
  with_tool(() => {
    expect run_on_films(recording) == CommandResult { exit_code, stdout }
  })
}

fn expect_faults_on_films(recording: Str, stdout: Text) { expect_on_films(recording, 1, stdout) }

test "a wrong move is one fault, though its screen is then renumbered" with scenarios {
  recording =
    "start 1 'Featured', right 2 'Search', right 3, ok 4, back 5, left 6, left 7, left 7, down 8"
  expect_faults_on_films(recording, """
    Elements
      featured        "Featured"  #1 at r.rec:1
      search          "Search"    #2 at r.rec:2
      new1            -           #7 at r.rec:7
      new2            -           #6 at r.rec:6
      new3            -           #3 at r.rec:3
      new3            -           #5 at r.rec:5
      top1            -           #8 at r.rec:9
      play from new3  -           #4 at r.rec:4

    Untested moves
      featured  up down left ok back        at the start
      search    up down left ok back        after: right
      new1      up right ok back            after: right right ok back left left
      new2      up down right ok back       after: right right ok back left
      new3      up down right back          after: right right
      top1      up down left right ok back  after: right right ok back left left down
      top2      up down left right ok back  never reached
      top3      up down left right ok back  never reached
      play      up down left right ok       after: right right ok
      cancel    up down left right ok back  never reached

    Wrong moves
      right on search should stay put, but went to new3
        keys: right right
        seen: r.rec:3

    1 wrong move, 0 extra stops, 52 of 60 moves untested

    """)
}

test "a wrong move's landing is shown by the edges that come after it" with scenarios {
  recording =
    "start 1 'Featured', down 2, left 3, ok 4, back 5, right 5, up 6, left 7, left 8, up 9"
  expect_faults_on_films(recording, """
    Elements
      featured        "Featured"  #1 at r.rec:1
      featured        -           #9 at r.rec:10
      new1            -           #2 at r.rec:2
      new1            -           #8 at r.rec:9
      new2            -           #7 at r.rec:8
      new3            -           #6 at r.rec:7
      top3            -           #3 at r.rec:3
      top3            -           #5 at r.rec:5
      play from top3  -           #4 at r.rec:4

    Untested moves
      featured  up left right ok back       at the start
      search    up down left right ok back  never reached
      new1      down right ok back          after: down
      new2      up down right ok back       after: down left ok back up left
      new3      up down right ok back       after: down left ok back up
      top1      up down left right ok back  never reached
      top2      up down left right ok back  never reached
      top3      down left back              after: down left
      play      up down left right ok       after: down left ok
      cancel    up down left right ok back  never reached

    Wrong moves
      left on new1 should stay put, but went to top3
        keys: down left
        seen: r.rec:3

    1 wrong move, 0 extra stops, 51 of 60 moves untested

    """)
}

test "a wrong move's landing is remembered through several dialogs" with scenarios {
  recording = "start 1 'Featured', up 2, ok 3, back 4, ok 5, back 6, up 7, left 8, left 8, up 9"
  expect_faults_on_films(recording, """
    Elements
      featured        "Featured"  #1 at r.rec:1
      featured        -           #9 at r.rec:10
      new1            -           #8 at r.rec:8
      new2            -           #7 at r.rec:7
      top2            -           #2 at r.rec:2
      top2            -           #4 at r.rec:4
      top2            -           #6 at r.rec:6
      play from top2  -           #3 at r.rec:3
      play from top2  -           #5 at r.rec:5

    Untested moves
      featured  down left right ok back     at the start
      search    up down left right ok back  never reached
      new1      down right ok back          after: up ok back ok back up left
      new2      up down right ok back       after: up ok back ok back up
      new3      up down left right ok back  never reached
      top1      up down left right ok back  never reached
      top2      down left right back        after: up
      top3      up down left right ok back  never reached
      play      up down left right ok       after: up ok
      cancel    up down left right ok back  never reached

    Wrong moves
      up on featured should stay put, but went to top2
        keys: up
        seen: r.rec:2

    1 wrong move, 0 extra stops, 53 of 60 moves untested

    """)
}

test "a film's title doesn't make a wrong move an extra stop" with scenarios {
  recording = "start 1 'Featured', right 2 'Search', right 3 'Dune', ok 4, right 5, ok 6, ok 7 'Play', back 8, left 9 'Alien', left 10, left 10, down 11"
  expect_faults_on_films(recording, """
    Elements
      featured          "Featured"  #1 at r.rec:1
      search            "Search"    #2 at r.rec:2
      new1              -           #10 at r.rec:10
      new2              "Alien"     #9 at r.rec:9
      new3              "Dune"      #3 at r.rec:3
      new3              -           #6 at r.rec:6
      new3              -           #8 at r.rec:8
      top1              -           #11 at r.rec:12
      play from new3    -           #4 at r.rec:4
      play from new3    "Play"      #7 at r.rec:7
      cancel from new3  -           #5 at r.rec:5

    Untested moves
      featured  up down left ok back        at the start
      search    up down left ok back        after: right
      new1      up right ok back            after: right right ok right ok ok back left left
      new2      up down right ok back       after: right right ok right ok ok back left
      new3      up down right back          after: right right
      top1      up down left right ok back  after: right right ok right ok ok back left left down
      top2      up down left right ok back  never reached
      top3      up down left right ok back  never reached
      play      up down left ok             after: right right ok
      cancel    up down left right back     after: right right ok right

    Wrong moves
      right on search should stay put, but went to new3
        keys: right right
        seen: r.rec:3

    1 wrong move, 0 extra stops, 50 of 60 moves untested

    """)
}

test "wrong moves in two sessions are two faults" with scenarios {
  recording = "start 1 'Featured', right 2 'Search', right 3, ok 4, back 5, left 6, left 7, left 7, down 8, start 21, up 22, ok 23, back 24, ok 25, back 26, up 27, left 28, left 28, up 29"
  expect_faults_on_films(recording, """
    Elements
      featured        "Featured"  #1 at r.rec:1, #21 at r.rec:10
      featured        -           #29 at r.rec:19
      search          "Search"    #2 at r.rec:2
      new1            -           #7 at r.rec:7
      new1            -           #28 at r.rec:17
      new2            -           #6 at r.rec:6
      new2            -           #27 at r.rec:16
      new3            -           #3 at r.rec:3
      new3            -           #5 at r.rec:5
      top1            -           #8 at r.rec:9
      top2            -           #22 at r.rec:11
      top2            -           #24 at r.rec:13
      top2            -           #26 at r.rec:15
      play from new3  -           #4 at r.rec:4
      play from top2  -           #23 at r.rec:12
      play from top2  -           #25 at r.rec:14

    Untested moves
      featured  down left ok back           at the start
      search    up down left ok back        after: right
      new1      right ok back               after: right right ok back left left
      new2      up down right ok back       after: right right ok back left
      new3      up down right back          after: right right
      top1      up down left right ok back  after: right right ok back left left down
      top2      down left right back        after: up
      top3      up down left right ok back  never reached
      play      up down left right ok       after: up ok
      cancel    up down left right ok back  never reached

    Wrong moves
      right on search should stay put, but went to new3
        keys: right right
        seen: r.rec:3
      up on featured should stay put, but went to top2
        keys: up
        seen: r.rec:11

    2 wrong moves, 0 extra stops, 48 of 60 moves untested

    """)
}

test "a real extra stop is still one, in an app that renumbers its screen" with scenarios {
  recording = "start 1 'Featured', down 2, ok 3 'Play', right 4 'Try Premium', right 5 'Cancel', ok 6, right 7, ok 8, back 9, down 10"
  expect_faults_on_films(recording, """
    Elements
      featured           "Featured"     #1 at r.rec:1
      new1               -              #2 at r.rec:2
      new1               -              #6 at r.rec:6
      new2               -              #7 at r.rec:7
      new2               -              #9 at r.rec:9
      top2               -              #10 at r.rec:10
      play from new1     "Play"         #3 at r.rec:3
      play from new2     -              #8 at r.rec:8
      cancel from new1   "Cancel"       #5 at r.rec:5
      (extra) from new1  "Try Premium"  #4 at r.rec:4

    Untested moves
      featured  up left right ok back       at the start
      search    up down left right ok back  never reached
      new1      up down left back           after: down
      new2      up left right back          after: down ok right right ok right
      new3      up down left right ok back  never reached
      top1      up down left right ok back  never reached
      top2      up down left right ok back  after: down ok right right ok right ok back down
      top3      up down left right ok back  never reached
      play      up down left ok             after: down ok
      cancel    up down left right back     after: down ok right right

    Extra stops
      right on play should go to cancel, but stopped on #4 "Try Premium"
        keys: down ok right
        seen: r.rec:4

    0 wrong moves, 1 extra stop, 52 of 60 moves untested

    """)
}

fn run_on_films(recording: Str, options: Str = "") -> CommandResult {
  write_file("films.map", samples.films)
  write_file("r.rec", recording.replace(", ", "\n").replace("'", "\""))
  run_command("films.map r.rec {options}")
}

test "a dialog may have the same numbers as the screen beneath it" with scenarios {
  with_tool(() => {
    recording = each(
      "start 1 'Featured', down 3, ok 1 'Play', right 2 'Cancel', back 3, up 1",
      "start 1, down 3, ok 1 'Play', right 2, back 3, up 1",
      "start 1, down 3, ok 1, right 2, back 3, up 1",
    )
    result = run_on_films(recording)
    expect result.exit_code == 0
    expect result.stdout.ends_with(
      "right\n\n0 wrong moves, 0 extra stops, 55 of 60 moves untested\n"
    )
  })
}

test "a wrong move that a reused number would also explain is reported, with that doubt"
    with scenarios {
  with_tool(() => {
    result = run_on_films("start 1, down 2, right 3, ok 4, back 2")
    expect result.exit_code == 1
    expect result.stdout.ends_with("""
      Wrong moves
        back on play should go to new2, but went to new1
          keys: down right ok back
          seen: r.rec:5

      Doubt
        r.rec:5 fits either a wrong move, or a correct app that reuses a number or a label; record more presses after it to tell which

      1 wrong move, 0 extra stops, 56 of 60 moves untested

      """)
  })
}

test "later presses settle that doubt, either way" with scenarios {
  with_tool(() => {
    wrong = run_on_films("start 1, down 2, right 3, ok 4, back 2, left 2")
    expect wrong.exit_code == 1 and not wrong.stdout.contains("Doubt")
    right = run_on_films("start 1, down 2, right 3, ok 4, back 2, left 3, left 3")
    expect right.exit_code == 0 and not right.stdout.contains("Doubt")
  })
}

test "if the same key also went right, only the doubt is reported" with scenarios {
  with_tool(() => {
    result = run_on_films("start 1, down 2, right 3, ok 4, back 3, ok 4, back 2")
    expect result.exit_code == 3 and result.stdout.contains("Doubt\n  r.rec:7 fits either")
  })
}

test "a film may be called what a button is" with scenarios {
  with_tool(() => {
    result = run_on_films("start 1 'Featured', down 3 'Search', right 4, left 3")
    expect result.exit_code == 0 and not result.stdout.contains("Doubt")
    expect result.stdout.contains("  new1      \"Search\"    #3 at r.rec:2\n")
  })
}

test "a move to that button is still a wrong one, if what follows fits it" with scenarios {
  with_tool(() => {
    certain = run_on_films("start 1 'Featured', down 3 'Search', right 3")
    unsure = run_on_films("start 1 'Featured', down 3 'Search'")
    for result in [certain, unsure] {
      expect result.stdout.contains("down on featured should go to new1, but went to search")
    }

    expect not certain.stdout.contains("Doubt") and unsure.stdout.contains("r.rec:2 fits either")
  })
}

test "the report says so if no explanation was found" with scenarios {
  with_tool(() => {
    // The search doesn't suppose that a key on an extra stop does different things.
    write_file("shelf.map", samples.shelf)
    write_file("a.rec", "start 1\nup 2 \"Advert\"\nup 2\nup 1")
    expect run_command("shelf.map a.rec").stdout.contains("""
      Doubt
        no explanation was found that fits every line, so names may be wrong, and one bug may show as many faults

      """)
    expect run_command("shelf.map a.rec --json").stdout
      .contains(`"doubt":"no explanation was found`)
  })
}

test "a renumbered extra stop is one fault, though its label wasn't always captured"
    with scenarios {
  with_tool(() => {
    write_file("shelf.map", samples.shelf)
    write_file("a.rec", "start 1\nup 2\nup 2\nstart 1\nup 2 \"Advert\"\nup 1")
    expect run_command("shelf.map a.rec").stdout.contains("""
      Extra stops
        up on menu should stay put, but stopped on #2 "Advert"
          keys: up
          seen: a.rec:2 and 1 more time

      """)
  })
}

test "a wrong way back isn't put down to reused numbers, however many sessions end with it"
    with scenarios {
  with_tool(() => {
    result = run_on_films("start 1, down 2, right 3, ok 4, back 2, ".repeat(100))
    expect result.stdout.contains("back on play should go to new2, but went to new1")
  })
}

test "two keys that go wrongly to one button aren't put down to a film of that name"
    with scenarios {
  with_tool(() => {
    result = run_on_films(
      "start 1, down 2, ok 3, back 7 'Featured', start 1, down 2, ok 3, right 4, back 7 'Featured'"
    )
    expect result.exit_code == 1
    expect result.stdout.contains("back on play should go to new1, but went to featured")
    expect result.stdout.contains("back on cancel should go to new1, but went to featured")
  })
}

test "a key that opens the wrong dialog isn't put down to its numbers without a word"
    with scenarios {
  with_tool(() => {
    write_file(
      "two.map",
      """
        screen home
          film right=settings ok=play
          settings left=film ok=language
        dialog details
          play back=opener
        dialog options
          language back=opener
        """,
    )
    write_file("a.rec", "start 1\nok 5\nback 1\nright 2\nok 5\nback 2")
    result = run_command("two.map a.rec")
    expect result.exit_code == 1 and result.stdout.contains("a.rec:5 fits either")
    expect result.stdout.contains("ok on settings should go to language, but went to play")
  })
}

const shop = """
  screen home
    films "Films" right=shop ok=play
    shop "Shop" left=films ok=buy
  screen store
    buy "Buy" back=shop
  dialog details
    play "Play" back=opener
  """

test "if each line has a label of its own, reused numbers don't make one an extra stop"
    with scenarios {
  with_tool(() => {
    write_file("shop.map", shop)
    write_file(
      "a.rec",
      """
        start 2 "Films"
        ok 2 "Play"
        back 1 "Films"
        right 2 "Shop"
        ok 1 "Buy"
        back 2 "Films"
        """,
    )
    expect run_command("shop.map a.rec").stdout.ends_with("""
      Wrong moves
        back on buy should go to shop, but went to films
          keys: right ok back
          seen: a.rec:6

      1 wrong move, 0 extra stops, 19 of 24 moves untested

      """)
  })
}

test "a dead way back is a wrong move, even if an extra stop opened the dialog" with scenarios {
  with_tool(() => {
    expect run_on_films("start 1, right 5 'Advert', up 5, ok 6 'Play', back 6, back 6").stdout
      .contains("""
        Wrong moves
          back on play stayed put
            keys: right ok back
            seen: r.rec:5 and 1 more time

        """)
  })
}

test "a key that led to two extra stops doesn't always do the same" with scenarios {
  with_tool(() => {
    expect run_on("start 1\nleft 5 \"Advert\"\nstart 1\nleft 6 \"Offer\"").stdout.contains("""
      Extra stops
        left on first should stay put, but stopped on #5 "Advert"
          keys: left
          seen: a.rec:2
          these keys don't always do the same; if need be, repeat 1 key from a.rec:1
        left on first should stay put, but stopped on #6 "Offer"
          keys: left
          seen: a.rec:4
          these keys don't always do the same; if need be, repeat 1 key from a.rec:3

      """)
  })
}

test "a stop that has a button's label, but acts differently, isn't that button" with scenarios {
  with_tool(() => {
    write_file("shop.map", shop)
    write_file(
      "a.rec",
      """
        start 1
        ok 5 "Play"
        ok 5
        back 1
        right 2
        ok 6 "Play"
        left 2
        ok 6
        ok 7 "Buy"
        """,
    )
    expect run_command("shop.map a.rec").stdout.ends_with("""
      Extra stops
        ok on shop should go to buy, but stopped on #6 "Play"
          keys: right ok
          seen: a.rec:6 and 1 more time

      0 wrong moves, 1 extra stop, 19 of 24 moves untested

      """)
  })
}

test "recordings that each begin with a byte-order mark can be joined" with scenarios {
  recording = "\u{feff}start 1 'Featured', down 2, \u{feff}# tuesday, start 7, right 8 'Search', \u{feff}start 4, up 4"
  with_tool(() => {
    expect run_on_films(recording) == CommandResult {
      stdout: """
        Elements
          featured  "Featured"  #1 at r.rec:1, #7 at r.rec:4, #4 at r.rec:6
          search    "Search"    #8 at r.rec:5
          new1      -           #2 at r.rec:2

        Untested moves
          featured  left ok back                at the start
          search    up down left right ok back  after: right
          new1      up down left right ok back  after: down
          new2      up down left right ok back  never reached
          new3      up down left right ok back  never reached
          top1      up down left right ok back  never reached
          top2      up down left right ok back  never reached
          top3      up down left right ok back  never reached
          play      up down left right ok back  never reached
          cancel    up down left right ok back  never reached

        0 wrong moves, 0 extra stops, 57 of 60 moves untested

        """,
    }
  })
}

test "a Back key that's dead in one session exits with 3, as text or JSON" with scenarios {
  opened = "start 1 'Featured', down 2 'Dune', ok 3 'Play'"
  with_tool(() => {
    result = run_on_films("{opened}, back 2 'Dune', {opened}, back 3 'Play'", each("", "--json"))
    expect result.stdout.contains("r.rec:8 fits either a wrong move")
    expect result.exit_code == 3
  })
}

test "a session isn't refused for a popup that has home's number" with scenarios {
  expect_faults_on_films(
    "start 1, right 1 'Try Premium', right 2 'Search'",
    """
      Elements
        featured  -              #1 at r.rec:1
        search    "Search"       #2 at r.rec:3
        (extra)   "Try Premium"  #1 at r.rec:2

      Untested moves
        featured  up down left ok back        at the start
        search    up down left right ok back  after: right right
        new1      up down left right ok back  never reached
        new2      up down left right ok back  never reached
        new3      up down left right ok back  never reached
        top1      up down left right ok back  never reached
        top2      up down left right ok back  never reached
        top3      up down left right ok back  never reached
        play      up down left right ok back  never reached
        cancel    up down left right ok back  never reached

      Extra stops
        right on featured should go to search, but stopped on #1 "Try Premium"
          keys: right
          seen: r.rec:2

      0 wrong moves, 1 extra stop, 59 of 60 moves untested

      """,
  )
}

test "a way back that lands on another tile's title is a wrong move, with a doubt" with scenarios {
  recording = "start 1 'Featured', down 2 'Dune', right 3 'Alien', ok 4 'Play', back 5 'Dune'"
  expect_on_films(recording, 1, """
    Elements
      featured        "Featured"  #1 at r.rec:1
      new1            "Dune"      #2 at r.rec:2
      new1            "Dune"      #5 at r.rec:5
      new2            "Alien"     #3 at r.rec:3
      play from new2  "Play"      #4 at r.rec:4

    Untested moves
      featured  up left right ok back       at the start
      search    up down left right ok back  never reached
      new1      up down left ok back        after: down
      new2      up down left right back     after: down right
      new3      up down left right ok back  never reached
      top1      up down left right ok back  never reached
      top2      up down left right ok back  never reached
      top3      up down left right ok back  never reached
      play      up down left right ok       after: down right ok
      cancel    up down left right ok back  never reached

    Wrong moves
      back on play should go to new2, but went to new1
        keys: down right ok back
        seen: r.rec:5

    Doubt
      r.rec:5 fits either a wrong move, or a correct app that reuses a number or a label; record more presses after it to tell which

    1 wrong move, 0 extra stops, 56 of 60 moves untested

    """)
}

test "a later press settles that, and isn't blamed itself" with scenarios {
  recording =
    "start 1 'Featured', down 2 'Dune', right 3 'Alien', ok 4 'Play', back 5 'Dune', left 5 'Dune'"
  expect_on_films(recording, 1, """
    Elements
      featured        "Featured"  #1 at r.rec:1
      new1            "Dune"      #2 at r.rec:2
      new1            "Dune"      #5 at r.rec:5
      new2            "Alien"     #3 at r.rec:3
      play from new2  "Play"      #4 at r.rec:4

    Untested moves
      featured  up left right ok back       at the start
      search    up down left right ok back  never reached
      new1      up down ok back             after: down
      new2      up down left right back     after: down right
      new3      up down left right ok back  never reached
      top1      up down left right ok back  never reached
      top2      up down left right ok back  never reached
      top3      up down left right ok back  never reached
      play      up down left right ok       after: down right ok
      cancel    up down left right ok back  never reached

    Wrong moves
      back on play should go to new2, but went to new1
        keys: down right ok back
        seen: r.rec:5

    1 wrong move, 0 extra stops, 55 of 60 moves untested

    """)
}

test "if the same way back also showed the right title, there's only the doubt" with scenarios {
  recording = "start 1 'Featured', down 2 'Dune', right 3 'Alien', ok 4 'Play', back 5 'Alien', start 1 'Featured', down 2 'Dune', right 3 'Alien', ok 4 'Play', back 5 'Dune'"
  expect_on_films(recording, 3, """
    Elements
      featured        "Featured"  #1 at r.rec:1
      featured        "Featured"  #1 at r.rec:6
      new1            "Dune"      #2 at r.rec:2
      new1            "Dune"      #2 at r.rec:7
      new2            "Alien"     #3 at r.rec:3
      new2            "Alien"     #5 at r.rec:5
      new2            "Alien"     #3 at r.rec:8
      new2            "Dune"      #5 at r.rec:10
      play from new2  "Play"      #4 at r.rec:4
      play from new2  "Play"      #4 at r.rec:9

    Untested moves
      featured  up left right ok back       at the start
      search    up down left right ok back  never reached
      new1      up down left ok back        after: down
      new2      up down left right back     after: down right
      new3      up down left right ok back  never reached
      top1      up down left right ok back  never reached
      top2      up down left right ok back  never reached
      top3      up down left right ok back  never reached
      play      up down left right ok       after: down right ok
      cancel    up down left right ok back  never reached

    Doubt
      r.rec:10 fits either a wrong move, or a correct app that reuses a number or a label; record more presses after it to tell which

    0 wrong moves, 0 extra stops, 56 of 60 moves untested

    """)
}

test "if later presses show that it was the opener, the row was reordered" with scenarios {
  recording = "start 1 'Featured', down 2 'Dune', right 3 'Alien', ok 4 'Play', back 5 'Dune', left 6 'Alien', left 6 'Alien'"
  expect_on_films(recording, 0, """
    Elements
      featured        "Featured"  #1 at r.rec:1
      new1            "Dune"      #2 at r.rec:2
      new1            "Alien"     #6 at r.rec:6
      new2            "Alien"     #3 at r.rec:3
      new2            "Dune"      #5 at r.rec:5
      play from new2  "Play"      #4 at r.rec:4

    Untested moves
      featured  up left right ok back       at the start
      search    up down left right ok back  never reached
      new1      up down ok back             after: down
      new2      up down right back          after: down right
      new3      up down left right ok back  never reached
      top1      up down left right ok back  never reached
      top2      up down left right ok back  never reached
      top3      up down left right ok back  never reached
      play      up down left right ok       after: down right ok
      cancel    up down left right ok back  never reached

    0 wrong moves, 0 extra stops, 54 of 60 moves untested

    """)
}

test "a film may be in two rows, and a tile may get a new title" with scenarios {
  recording = "start 1 'Featured', down 2 'Dune', down 3 'Dune', ok 4 'Play', back 5 'Dune', ok 6 'Play', back 7 'Heat'"
  expect_on_films(recording, 0, """
    Elements
      featured        "Featured"  #1 at r.rec:1
      new1            "Dune"      #2 at r.rec:2
      top1            "Dune"      #3 at r.rec:3
      top1            "Dune"      #5 at r.rec:5
      top1            "Heat"      #7 at r.rec:7
      play from top1  "Play"      #4 at r.rec:4
      play from top1  "Play"      #6 at r.rec:6

    Untested moves
      featured  up left right ok back       at the start
      search    up down left right ok back  never reached
      new1      up left right ok back       after: down
      new2      up down left right ok back  never reached
      new3      up down left right ok back  never reached
      top1      up down left right back     after: down down
      top2      up down left right ok back  never reached
      top3      up down left right ok back  never reached
      play      up down left right ok       after: down down ok
      cancel    up down left right ok back  never reached

    0 wrong moves, 0 extra stops, 56 of 60 moves untested

    """)
}

test "a doubt alone names the press that would be a wrong move" with scenarios {
  recording = "start 1 'Featured', down 2 'Dune', right 3 'Alien', ok 1 'Play', back 3 'Alien', left 2 'Dune', down 4 'Heat', right 5 'Rocky', up 3 'Alien', ok 1 'Play', back 2 'Dune'"
  expect_on_films(recording, 3, """
    Elements
      featured        "Featured"  #1 at r.rec:1
      new1            "Dune"      #2 at r.rec:2
      new2            "Alien"     #3 at r.rec:3
      new2            "Dune"      #2 at r.rec:11
      top1            "Heat"      #4 at r.rec:7
      top2            "Rocky"     #5 at r.rec:8
      play from new2  "Play"      #1 at r.rec:4

    Untested moves
      featured  up left right ok back       at the start
      search    up down left right ok back  never reached
      new1      up left ok back             after: down
      new2      up down right back          after: down right
      new3      up down left right ok back  never reached
      top1      up down left ok back        after: down right ok back left down
      top2      down left right ok back     after: down right ok back left down right
      top3      up down left right ok back  never reached
      play      up down left right ok       after: down right ok
      cancel    up down left right ok back  never reached

    Doubt
      r.rec:11 fits either a wrong move, or a correct app that reuses a number or a label; record more presses after it to tell which

    0 wrong moves, 0 extra stops, 52 of 60 moves untested

    """)
}

fn run_on_rows(recording: Str, options: Str = "") -> CommandResult {
  write_file("rows.map", samples.rows)
  write_file("r.rec", recording.replace(", ", "\n").replace("'", "\""))
  run_command("rows.map r.rec {options}")
}

test "a group that was only entered at its first member is untested, which is no fault"
    with scenarios {
  with_tool(() => {
    result = run_on_rows("start 1, down 2, right 3, up 1, down 3, down 4, up 3, down 4")
    expect result.exit_code == 0 and result.stdout.ends_with("""

      Untested memory
        top
        films
        buttons

      0 wrong moves, 0 extra stops, 61 of 66 moves untested

      """)
  })
}

test "a group of one, or one that no move names, has no memory to test" with scenarios {
  with_tool(() => {
    write_file("row.map", "screen s\n a right=one\n b\ngroup one b\ngroup unused a b")
    expect not run_on("start 1").stdout.contains("Untested memory")
    expect run_on("start 1", "--json").stdout.contains(`],"untested_memory":[],"designed_moves"`)
  })
}

test "a group with members on two screens is refused" with scenarios {
  with_tool(() => {
    write_file("row.map", samples.rows.replace("group top top1 top2", "group top top1 top2 pause"))
    expect run_on("start 1") == CommandResult {
      exit_code: 2,
      stderr: "navmatch: row.map:10: a group's members have to be on one screen or dialog\n",
    }
  })
}

fn expect_on_rows(recording: Str, exit_code: u8, stdout: Text) {
  with_tool(() => {
    expect run_on_rows(recording) == CommandResult { exit_code, stdout }
  })
}

test "rows that remember get no faults, and their sessions are joined" with scenarios {
  recording = "start 1 'Featured', down 2 'Dune', right 3 'Alien', down 4 'Heat', up 3, up 1, down 3, right 5 'Jaws', start 7, down 8, right 9, down 10"
  expect_on_rows(recording, 0, """
    Elements
      featured  "Featured"  #1 at r.rec:1, #7 at r.rec:9
      new1      "Dune"      #2 at r.rec:2, #8 at r.rec:10
      new2      "Alien"     #3 at r.rec:3, #9 at r.rec:11
      new3      "Jaws"      #5 at r.rec:8
      top1      "Heat"      #4 at r.rec:4, #10 at r.rec:12

    Untested moves
      featured  up left right ok back       at the start
      search    up down left right ok back  never reached
      new1      up down left ok back        after: down
      new2      left ok back                after: down right
      new3      up down left right ok back  after: down right right
      top1      down left right ok back     after: down right down
      top2      up down left right ok back  never reached
      play      up down left right ok back  never reached
      like      up down left right ok back  never reached
      cast      up down left right ok back  never reached
      pause     up down left right ok back  never reached

    Untested memory
      top
      films
      buttons

    0 wrong moves, 0 extra stops, 60 of 66 moves untested

    """)
}

test "a row that forgets is a wrong move, with keys that set its memory up and no more"
    with scenarios {
  recording = "start 1 'Featured', right 6 'Search', left 1, down 2 'Dune', right 3 'Alien', right 5 'Jaws', left 3, up 1, down 2"
  expect_on_rows(recording, 1, """
    Elements
      featured  "Featured"  #1 at r.rec:1
      search    "Search"    #6 at r.rec:2
      new1      "Dune"      #2 at r.rec:4
      new2      "Alien"     #3 at r.rec:5
      new3      "Jaws"      #5 at r.rec:6

    Untested moves
      featured  up left ok back             at the start
      search    up down right ok back       after: right
      new1      up down left ok back        after: down
      new2      down left ok back           after: down right
      new3      up down right ok back       after: down right right
      top1      up down left right ok back  never reached
      top2      up down left right ok back  never reached
      play      up down left right ok back  never reached
      like      up down left right ok back  never reached
      cast      up down left right ok back  never reached
      pause     up down left right ok back  never reached

    Untested memory
      top
      films
      buttons

    Wrong moves
      down on featured should go to new2, but went to new1
        keys: down right up down
        seen: r.rec:9

    1 wrong move, 0 extra stops, 59 of 66 moves untested

    """)
}

test "a dialog's group forgets when it closes, and a screen's doesn't when it's left"
    with scenarios {
  recording = "start 1 'Featured', down 2, down 4, right 6, ok 20 'Play', right 21 'Like', down 22 'Cast', up 21, back 6, ok 20, ok 30 'Pause', back 6, up 2, down 6"
  expect_on_rows(recording, 0, """
    Elements
      featured        "Featured"  #1 at r.rec:1
      new1            -           #2 at r.rec:2
      top1            -           #4 at r.rec:3
      top2            -           #6 at r.rec:4
      play from top2  "Play"      #20 at r.rec:5
      like from top2  "Like"      #21 at r.rec:6
      cast from top2  "Cast"      #22 at r.rec:7
      pause           "Pause"     #30 at r.rec:11

    Untested moves
      featured  up left right ok back       at the start
      search    up down left right ok back  never reached
      new1      up left right ok back       after: down
      new2      up down left right ok back  never reached
      new3      up down left right ok back  never reached
      top1      up down left ok back        after: down down
      top2      down left right back        after: down down right
      play      up down left back           after: down down right ok
      like      up left right ok            after: down down right ok right
      cast      down left right ok back     after: down down right ok right down
      pause     up down left right ok       after: down down right ok ok

    Untested memory
      new

    0 wrong moves, 0 extra stops, 55 of 66 moves untested

    """)
}

test "an extra stop on the way to a group names the member that was expected" with scenarios {
  recording = "start 1 'Featured', down 2 'Dune', right 3 'Alien', up 1, down 57 'Try Premium', down 3, left 2"
  expect_on_rows(recording, 1, """
    Elements
      featured  "Featured"     #1 at r.rec:1
      new1      "Dune"         #2 at r.rec:2
      new2      "Alien"        #3 at r.rec:3
      (extra)   "Try Premium"  #57 at r.rec:5

    Untested moves
      featured  up left right ok back       at the start
      search    up down left right ok back  never reached
      new1      up down left ok back        after: down
      new2      down right ok back          after: down right
      new3      up down left right ok back  never reached
      top1      up down left right ok back  never reached
      top2      up down left right ok back  never reached
      play      up down left right ok back  never reached
      like      up down left right ok back  never reached
      cast      up down left right ok back  never reached
      pause     up down left right ok back  never reached

    Untested memory
      top
      films
      buttons

    Extra stops
      down on featured should go to new2, but stopped on #57 "Try Premium"
        keys: down right up down
        seen: r.rec:5

    0 wrong moves, 1 extra stop, 62 of 66 moves untested

    """)
}

test "a member is remembered though a wrong move led to it" with scenarios {
  with_tool(() => {
    expect run_on_rows(
      "start 1 'Featured', down 2, right 5, right 5, left 3, left 2, right 5, up 1, down 5, ok 20 'Play'",
      "--json",
    )
      == CommandResult {
        exit_code: 1,
        stdout: `{"elements":[{"name":"featured","label":"Featured","opened_from":null,"numbers":[{"number":"1","first_seen":"r.rec:1"}]},{"name":"new1","label":null,"opened_from":null,"numbers":[{"number":"2","first_seen":"r.rec:2"}]},{"name":"new2","label":null,"opened_from":null,"numbers":[{"number":"3","first_seen":"r.rec:5"}]},{"name":"new3","label":null,"opened_from":null,"numbers":[{"number":"5","first_seen":"r.rec:3"}]},{"name":"play","label":"Play","opened_from":"new3","numbers":[{"number":"20","first_seen":"r.rec:10"}]}],"wrong_moves":[{"from":{"name":"new1","label":null,"opened_from":null,"numbers":[{"number":"2","first_seen":"r.rec:2"}]},"key":"right","expected":"new2","to":{"name":"new3","label":null,"opened_from":null,"numbers":[{"number":"5","first_seen":"r.rec:3"}]},"keys":["down","right"],"seen":["r.rec:3","r.rec:7"],"replay":null}],"extra_stops":[],"untested":[{"element":"featured","keys":["up","left","right","ok","back"],"reached_by":[]},{"element":"search","keys":["up","down","left","right","ok","back"],"reached_by":null},{"element":"new1","keys":["up","down","left","ok","back"],"reached_by":["down"]},{"element":"new2","keys":["up","down","right","ok","back"],"reached_by":["down","right","left"]},{"element":"new3","keys":["down","back"],"reached_by":["down","right"]},{"element":"top1","keys":["up","down","left","right","ok","back"],"reached_by":null},{"element":"top2","keys":["up","down","left","right","ok","back"],"reached_by":null},{"element":"play","keys":["up","down","left","right","ok","back"],"reached_by":["down","right","ok"]},{"element":"like","keys":["up","down","left","right","ok","back"],"reached_by":null},{"element":"cast","keys":["up","down","left","right","ok","back"],"reached_by":null},{"element":"pause","keys":["up","down","left","right","ok","back"],"reached_by":null}],"untested_memory":["top","films","buttons"],"designed_moves":66}`
          + "\n",
      }
  })
}

test "a move to a group that lands on another member's title is a wrong move, with a doubt"
    with scenarios {
  recording = "start 1 'Featured', down 2 'Dune', down 4 'Heat', right 6 'Rocky', ok 20 'Play', ok 30 'Pause', back 41 'Dune'"
  expect_on_rows(recording, 1, """
    Elements
      featured        "Featured"  #1 at r.rec:1
      new1            "Dune"      #2 at r.rec:2
      new1            "Dune"      #41 at r.rec:7
      top1            "Heat"      #4 at r.rec:3
      top2            "Rocky"     #6 at r.rec:4
      play from top2  "Play"      #20 at r.rec:5
      pause           "Pause"     #30 at r.rec:6

    Untested moves
      featured  up left right ok back       at the start
      search    up down left right ok back  never reached
      new1      up left right ok back       after: down
      new2      up down left right ok back  never reached
      new3      up down left right ok back  never reached
      top1      up down left ok back        after: down down
      top2      up down left right back     after: down down right
      play      up down left right back     after: down down right ok
      like      up down left right ok back  never reached
      cast      up down left right ok back  never reached
      pause     up down left right ok       after: down down right ok ok

    Untested memory
      new
      top
      buttons

    Wrong moves
      back on pause should go to top2, but went to new1
        keys: down down right ok ok back
        seen: r.rec:7

    Doubt
      r.rec:7 fits either a wrong move, or a correct app that reuses a number or a label; record more presses after it to tell which

    1 wrong move, 0 extra stops, 60 of 66 moves untested

    """)
}

test "a key that goes wrong for one member and right for another gets no warning" with scenarios {
  with_tool(() => {
    expect run_on_rows(
      "start 1, down 2, right 3, up 1, down 3, right 4, up 1, down 2, left 2"
    ).stdout
      .ends_with("""
        Wrong moves
          down on featured should go to new3, but went to new1
            keys: down right right up down
            seen: r.rec:8

        1 wrong move, 0 extra stops, 60 of 66 moves untested

        """)
  })
}

test "one that does both for the same member gets the warning" with scenarios {
  with_tool(() => {
    expect run_on_rows("start 1, down 2, right 3, up 1, down 3, up 1, down 2, left 2").stdout
      .contains("""
        Wrong moves
          down on featured should go to new2, but went to new1
            keys: down right up down
            seen: r.rec:7
            these keys don't always do the same; if need be, repeat 6 keys from r.rec:1

        """)
  })
}

fn run_on_outings(recording: Str, options: Str = "") -> CommandResult {
  write_file("d.map", samples.outings)
  write_file("r.rec", recording.replace(", ", "\n").replace("'", "\""))
  run_command("d.map r.rec {options}")
}

// `ending` is the report from its wrong moves onward.
fn expect_on_outings(recording: Str, ending: Str) {
  with_tool(() => {
    result = run_on_outings(recording)
    expect result.exit_code == 1 and result.stdout.cut_text("Wrong moves\n").1 == ending
  })
}

test "a row that forgot after a dialog gets keys that open the dialog" with scenarios {
  recording = "start 1 'Featured', down 2 'Dune', right 3 'Heat', down 4 'Up', ok 10 'Play', back 4 'Up', up 2 'Dune', right 3 'Heat'"
  with_tool(() => {
    expect run_on_outings(recording) == CommandResult {
      exit_code: 1,
      stdout: """
        Elements
          featured        "Featured"  #1 at r.rec:1
          new1            "Dune"      #2 at r.rec:2
          new2            "Heat"      #3 at r.rec:3
          top1            "Up"        #4 at r.rec:4
          play from top1  "Play"      #10 at r.rec:5

        Untested moves
          featured  up left right ok back       at the start
          new1      up down left ok back        after: down
          new2      up left right ok back       after: down right
          top1      down left right back        after: down right down
          top2      up down left right ok back  never reached
          volume    up down left right ok back  never reached
          play      up down left right ok       after: down right down ok
          like      up down left right ok back  never reached
          pause     up down left right ok back  never reached

        Untested memory
          top
          buttons

        Wrong moves
          up on top1 should go to new2, but went to new1
            keys: down right down ok back up
            seen: r.rec:7

        1 wrong move, 0 extra stops, 48 of 54 moves untested

        """,
    }
  })
}

test "keys that make a visit still warn if the same press also went right" with scenarios {
  recording = "start 1 'Featured', down 2 'Dune', right 3 'Heat', up 1 'Featured', down 3 'Heat', up 1 'Featured', ok 40 'Volume', back 1 'Featured', down 2 'Dune', right 3 'Heat'"
  expect_on_outings(recording, """
      down on featured should go to new2, but went to new1
        keys: down right up ok back down
        seen: r.rec:9
        these keys don't always do the same; if need be, repeat 8 keys from r.rec:1

    1 wrong move, 0 extra stops, 49 of 54 moves untested

    """)
}

test "a dialog that remembered after it closed gets keys that open it twice" with scenarios {
  recording = "start 1 'Featured', down 2 'Dune', ok 10 'Play', right 11 'Like', back 2 'Dune', right 3 'Heat', ok 21 'Like', left 20 'Play'"
  expect_on_outings(recording, """
      ok on new2 should go to play, but went to like
        keys: down ok right back right ok
        seen: r.rec:7

    1 wrong move, 0 extra stops, 47 of 54 moves untested

    """)
}

test "the keys go to each screen or dialog once, and make no other detour" with scenarios {
  recording = "start 1 'Featured', down 2 'Dune', right 3 'Heat', down 4 'Up', right 5 'Jaws', left 4 'Up', ok 10 'Play', right 11 'Like', left 10 'Play', ok 30 'Pause', back 10 'Play', back 4 'Up', ok 10 'Play', back 4 'Up', up 2 'Dune', right 3 'Heat'"
  expect_on_outings(recording, """
      up on top1 should go to new2, but went to new1
        keys: down right down ok ok back back up
        seen: r.rec:15

    1 wrong move, 0 extra stops, 42 of 54 moves untested

    """)
}

test "the JSON's keys make the visits since the member, and no earlier one" with scenarios {
  recording = "start 1 'Featured', down 2 'Dune', ok 10 'Play', back 2 'Dune', right 3 'Heat', up 1 'Featured', ok 40 'Volume', back 1 'Featured', down 2 'Dune', right 3 'Heat'"
  with_tool(() => {
    expect run_on_outings(recording, "--json") == CommandResult {
      exit_code: 1,
      stdout: `{"elements":[{"name":"featured","label":"Featured","opened_from":null,"numbers":[{"number":"1","first_seen":"r.rec:1"}]},{"name":"new1","label":"Dune","opened_from":null,"numbers":[{"number":"2","first_seen":"r.rec:2"}]},{"name":"new2","label":"Heat","opened_from":null,"numbers":[{"number":"3","first_seen":"r.rec:5"}]},{"name":"volume","label":"Volume","opened_from":null,"numbers":[{"number":"40","first_seen":"r.rec:7"}]},{"name":"play","label":"Play","opened_from":"new1","numbers":[{"number":"10","first_seen":"r.rec:3"}]}],"wrong_moves":[{"from":{"name":"featured","label":"Featured","opened_from":null,"numbers":[{"number":"1","first_seen":"r.rec:1"}]},"key":"down","expected":"new2","to":{"name":"new1","label":"Dune","opened_from":null,"numbers":[{"number":"2","first_seen":"r.rec:2"}]},"keys":["down","right","up","ok","back","down"],"seen":["r.rec:9"],"replay":null}],"extra_stops":[],"untested":[{"element":"featured","keys":["up","left","right","back"],"reached_by":[]},{"element":"new1","keys":["up","down","left","back"],"reached_by":["down"]},{"element":"new2","keys":["down","left","right","ok","back"],"reached_by":["down","right"]},{"element":"top1","keys":["up","down","left","right","ok","back"],"reached_by":null},{"element":"top2","keys":["up","down","left","right","ok","back"],"reached_by":null},{"element":"volume","keys":["up","down","left","right","ok"],"reached_by":["ok"]},{"element":"play","keys":["up","down","left","right","ok"],"reached_by":["down","ok"]},{"element":"like","keys":["up","down","left","right","ok","back"],"reached_by":null},{"element":"pause","keys":["up","down","left","right","ok","back"],"reached_by":null}],"untested_memory":["top","buttons"],"designed_moves":54}`
        + "\n",
    }
  })
}

test "a fault that also happened with no visit gets none" with scenarios {
  recording = "start 1 'Featured', down 2 'Dune', right 3 'Heat', down 4 'Up', up 2 'Dune', right 3 'Heat', down 4 'Up', ok 10 'Play', back 4 'Up', up 2 'Dune', right 3 'Heat'"
  expect_on_outings(recording, """
      up on top1 should go to new2, but went to new1
        keys: down right down up
        seen: r.rec:5 and 1 more time

    1 wrong move, 0 extra stops, 48 of 54 moves untested

    """)
}

test "a visit before the member last had the highlight doesn't count" with scenarios {
  recording = "start 1 'Featured', down 2 'Dune', ok 10 'Play', back 2 'Dune', right 3 'Heat', down 4 'Up', up 2 'Dune', right 3 'Heat'"
  expect_on_outings(recording, """
      up on top1 should go to new2, but went to new1
        keys: down right down up
        seen: r.rec:7

    1 wrong move, 0 extra stops, 48 of 54 moves untested

    """)
}

test "nor does a member that had it in another session" with scenarios {
  recording = "start 1 'Featured', down 2 'Dune', ok 10 'Play', right 11 'Like', back 2 'Dune', start 1 'Featured', down 2 'Dune', right 3 'Heat', ok 21 'Like', left 20 'Play'"
  expect_on_outings(recording, """
      ok on new2 should go to play, but went to like
        keys: down right ok
        seen: r.rec:9

    1 wrong move, 0 extra stops, 47 of 54 moves untested

    """)
}

test "an extra stop isn't a visit" with scenarios {
  recording = "start 1 'Featured', down 2 'Dune', right 3 'Heat', down 4 'Up', ok 50 'Advert', back 4 'Up', up 2 'Dune', right 3 'Heat'"
  with_tool(() => {
    expect run_on_outings(recording).stdout
      .contains("should go to new2, but went to new1\n    keys: down right down up\n")
  })
}

test "a move that lands outside its group needs no visit" with scenarios {
  recording = "start 1 'Featured', down 2, right 3, down 4, ok 10 'Play', back 4, up 1 'Featured', ok 40 'Volume'"
  with_tool(() => {
    expect run_on_outings(recording).stdout
      .contains("should go to new2, but went to featured\n    keys: down right down up\n")
  })
}

test "keys that pass through another such fault make its visit too" with scenarios {
  recording = "start 1 'Featured', down 2 'Dune', right 3 'Heat', down 4 'Up', ok 10 'Play', right 11 'Like', back 4, right 5 'Jaws', ok 21 'Like', left 20 'Play', ok 30 'Pause', back 20, back 5, up 2 'Dune', right 3"
  expect_on_outings(recording, """
      ok on top2 should go to play, but went to like
        keys: down right down ok right back right ok
        seen: r.rec:9
      up on top2 should go to new2, but went to new1
        keys: down right down ok right back right ok left ok back back up
        seen: r.rec:14

    2 wrong moves, 0 extra stops, 41 of 54 moves untested

    """)
}

const muted = """
  ignore mute volume_up volume_down
  screen home
    featured "Featured"  down=new
    new1  up=featured right=new2 ok=play
    new2  up=featured left=new1 right=new3 ok=play
    new3  up=featured left=new2 ok=play
  group new new1 new2 new3

  dialog details
    play "Play"  right=like back=opener
    like "Like"  left=play back=opener
  """

fn expect_on_design(design: Str, recording: Str, result: CommandResult, options: Str = "") {
  with_tool(() => {
    write_file("d.map", design)
    write_file("r.rec", recording.replace(", ", "\n").replace("'", "\""))
    expect run_command("d.map r.rec {options}") == result
  })
}

test "ignored keys aren't untested or counted, and lines keep their numbers" with scenarios {
  recording = "start 1 'Featured', volume_down 1, volume_down 1 'Featured', down 2, mute 2, right 3, ok 7 'Play', volume_up 7, back 3, mute 3"
  expect_on_design(muted, recording, CommandResult {
    stdout: """
      Elements
        featured        "Featured"  #1 at r.rec:1
        new1            -           #2 at r.rec:4
        new2            -           #3 at r.rec:6
        play from new2  "Play"      #7 at r.rec:7

      Untested moves
        featured  up left right ok back       at the start
        new1      up down left ok back        after: down
        new2      up down left right back     after: down right
        new3      up down left right ok back  never reached
        play      up down left right ok       after: down right ok
        like      up down left right ok back  never reached

      Untested memory
        new

      0 wrong moves, 0 extra stops, 32 of 36 moves untested

      """,
  })
}

test "ignored keys aren't among those that lead to an extra stop" with scenarios {
  recording = "start 1 'Featured', mute 1, down 2, right 3, ok 7 'Play', volume_up 7, volume_up 7, right 9 'Try Premium', mute 9, right 8 'Like'"
  expect_on_design(muted, recording, CommandResult {
    exit_code: 1,
    stdout: """
      Elements
        featured           "Featured"     #1 at r.rec:1
        new1               -              #2 at r.rec:3
        new2               -              #3 at r.rec:4
        play from new2     "Play"         #7 at r.rec:5
        like from new2     "Like"         #8 at r.rec:10
        (extra) from new2  "Try Premium"  #9 at r.rec:8

      Untested moves
        featured  up left right ok back       at the start
        new1      up down left ok back        after: down
        new2      up down left right back     after: down right
        new3      up down left right ok back  never reached
        play      up down left ok back        after: down right ok
        like      up down left right ok back  after: down right ok right right

      Untested memory
        new

      Extra stops
        right on play should go to like, but stopped on #9 "Try Premium"
          keys: down right ok right
          seen: r.rec:8

      0 wrong moves, 1 extra stop, 32 of 36 moves untested

      """,
  })
}

test "nor are they among those that set up a group's memory" with scenarios {
  recording = "start 1 'Featured', down 2, right 3, mute 3, ok 7 'Play', volume_up 7, back 3, up 1, volume_down 1, down 2, mute 2, right 3, right 4"
  expect_on_design(muted, recording, CommandResult {
    exit_code: 1,
    stdout: """
      Elements
        featured        "Featured"  #1 at r.rec:1
        new1            -           #2 at r.rec:2
        new2            -           #3 at r.rec:3
        new3            -           #4 at r.rec:13
        play from new2  "Play"      #7 at r.rec:5

      Untested moves
        featured  up left right ok back       at the start
        new1      up down left ok back        after: down
        new2      down left back              after: down right
        new3      up down left right ok back  after: down right right
        play      up down left right ok       after: down right ok
        like      up down left right ok back  never reached

      Wrong moves
        down on featured should go to new2, but went to new1
          keys: down right up down
          seen: r.rec:10

      1 wrong move, 0 extra stops, 30 of 36 moves untested

      """,
  })
}

test "the JSON leaves out the keys of each `ignore` line" with scenarios {
  design = """
    keys left right
    ignore mute
    screen home
      films "Films"  right=sport
    ignore volume_up
      sport "Sport"  left=films
    """
  recording = "start 1 'Films', mute 1, right 2 'Sport', volume_up 2, left 2, start 5, mute 5"
  stdout = `{"elements":[{"name":"films","label":"Films","opened_from":null,"numbers":[{"number":"1","first_seen":"r.rec:1"},{"number":"5","first_seen":"r.rec:6"}]},{"name":"sport","label":"Sport","opened_from":null,"numbers":[{"number":"2","first_seen":"r.rec:3"}]}],"wrong_moves":[{"from":{"name":"sport","label":"Sport","opened_from":null,"numbers":[{"number":"2","first_seen":"r.rec:3"}]},"key":"left","expected":"films","to":{"name":"sport","label":"Sport","opened_from":null,"numbers":[{"number":"2","first_seen":"r.rec:3"}]},"keys":["right","left"],"seen":["r.rec:5"],"replay":null}],"extra_stops":[],"untested":[{"element":"films","keys":["left"],"reached_by":[]},{"element":"sport","keys":["right"],"reached_by":["right"]}],"designed_moves":4}`
  expect_on_design(
    design,
    recording,
    CommandResult { exit_code: 1, stdout: stdout + "\n" },
    "--json",
  )
}

test "a wrong `ignore`, a move for an ignored key or a stray press exits with 2" with scenarios {
  (design, recording, message) = each(
    (
      muted.trim_prefix("ignore mute volume_up volume_down\n") + "\nignore mute back",
      "start 1",
      "d.map:11: `back` is one of the design's keys, so it can't be ignored",
    ),
    (
      muted.replace("down=new", "down=new mute=new2"),
      "start 1",
      "d.map:3: `mute` isn't one of the design's keys",
    ),
    (muted, "start 1, mute 1, down 2, guide 2", "r.rec:4: `guide` isn't one of the design's keys"),
    (muted, "mute 1, start 1, down 2", "r.rec:1: expected `start NUMBER` first"),
  )
  refusal = CommandResult { exit_code: 2, stderr: "navmatch: {message}\n" }
  expect_on_design(design, recording, refusal, each("", "--json"))
}

test "a replay doesn't count ignored presses" with scenarios {
  with_tool(() => {
    write_file("row.map", "{row}\nignore mute")
    recording = "start 1\nmute 1\nright 2\nright 3 \"Third\"\nmute 3\nleft 2\nleft 1\nright 3"
    expect run_on(recording).stdout.contains("repeat 5 keys from a.rec:1\n")
  })
}
