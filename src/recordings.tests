import ./design as designs

fn read(text: Str) -> Recordings {
  var recordings = Recordings {}
  recordings.add_file(designs.parse("d", "ignore mute\nscreen s\n home \"Home\""), "r", text)
  recordings
}

fn stops_seen(text: Str) -> List<Int> { read(text).sightings.map(sighting => Int(sighting.stop)) }

test "a number names one stop in its session, and nothing in another" {
  expect stops_seen("start 7\nup 8\nup 7\nstart 8\nup 7") == [0, 1, 0, 2, 3]
}

test "a label that's seen once belongs to every sighting of its number" {
  recordings = read("start 1\nup 2\nup 2 \"Play\"\nup 2 \"\"")
  expect recordings.stops.map(stop => stop.label) == [none, "Play"]
  expect recordings.source_of(2) == "r:3"
}

test "a number is a separate stop for each of its labels" {
  expect stops_seen("start 1\nup 2 \"Play\"\nok 2 \"Pause\"\nup 2\nok 2 \"Play\"")
    == [0, 1, 2, 2, 1]
}

test "a number can be negative or huge" {
  expect stops_seen("start -5\nup 99999999999999999999999") == [0, 1]
}

fn mistake_in(text: Str) -> Text {
  _ = read(text) catch mistake { return mistake.describe() }
  "accepted"
}

expect mistake_in("# nothing") == "r: the recording has no sessions"
expect mistake_in("up 1") == "r:1: expected `start NUMBER` first"
expect mistake_in("start 1\nrigth 2") == "r:2: `rigth` isn't one of the design's keys"
expect mistake_in("start 1\nup Play") == "r:2: expected a number, but found `Play`"
expect mistake_in("start") == "r:1: expected a key, a number and perhaps a label in quotes"

expect mistake_in("start 1 \"Shop\"") == "r:1: a session has to start on `home`, not on \"Shop\""
expect mistake_in("start 1\nup 1 \"Shop\"") == "accepted"

test "an ignored key's line is skipped as a comment is, whatever its number and label" (
  steps: List<(Bool, Bool, u8, Bool?)>,
) {
  var with_keys = "start 0", with_comments = "start 0"
  for (is_ignored, is_start, number, label) in steps {
    shown = match label {
      none => ""
      some(true) => "\"Home\""
      some(false) => "\"Shop\""
    }

    if is_ignored {
      with_keys.add("\nmute {number % 3} {shown}")
      with_comments.add("\n# mute")
    } else {
      line = if is_start { "\nstart {number % 3}" } else { "\nup {number % 3} {shown}" }
      with_keys.add(line)
      with_comments.add(line)
    }
  }

  expect read(with_keys) == read(with_comments)
}

test "but it has to be written as a press is, after a `start`" {
  expect mistake_in("mute 1\nstart 1") == "r:1: expected `start NUMBER` first"
  expect mistake_in("start 1\nmute on") == "r:2: expected a number, but found `on`"
  expect mistake_in("start 1\n{each("mute", "mute 1 2", "mute \"Home\"")}")
    == "r:2: expected a key, a number and perhaps a label in quotes"
}

test "a session doesn't carry on into the next file" {
  var recordings = read("start 1")
  design = designs.parse("d", "ignore mute\nscreen s\n home")
  expect recordings.add_file(design, "next", each("up 2", "mute 2")) fails Mistake {
    file: "next",
    line: 1,
    ..,
  }
}

test "a session isn't refused for the label that its first number has on another screen" {
  var recordings = Recordings {}
  design = designs.parse("d", "screen s\n home \"Home\" ok=play\ndialog d\n play \"Play\"")
  recordings.add_file(design, "r", "start 1\n{each("ok", "up")} 1 \"Play\"")
  expect recordings.stops.map(stop => stop.label) == [none, "Play"]
}

test "lines are one stop again only if they're of one spot, which kept its number" {
  spots = [0, 1, 0, 1, 1, 1].map(id => Spot.designed(designs.ElementId(id)))
  separated = read("start 1\nup 1\nup 1\nup 2\nup 1\nup 1").separated(spots)
  expect separated.sightings.map(sighting => Int(sighting.stop)) == [0, 1, 0, 2, 3, 3]
}

test "a home that has no label in the design may show any" {
  var recordings = Recordings {}
  design = designs.parse("d", "screen s\n film\n search \"Search\"")
  expect recordings.add_file(design, "r", "start 1 \"Search\"") succeeds
}

test "the first sightings are what the first lines would give" {
  all = ["start 7", "up 8", "up 7", "start 8", "up 9", "up 8"]
  count = each(1..=all.size)
  expect read(all.join("\n")).first(count) == read(all[..count].join("\n"))
}
