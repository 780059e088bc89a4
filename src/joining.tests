import ./design as designs
import ./matching
import ./samples { cinema, record, rows, shelf }

// Returns the place that each sighting is of.
fn places_in(design_text: Str, text: Str) -> List<Int> {
  design = designs.parse("d", design_text)
  focus_map.build(design, record(design, text)).place_of.map(place => Int(place))
}

test "the same keys from home lead to the same elements, whatever their numbers" {
  expect places_in(shelf, "start 1, down 2, right 3, start 3, down 1, right 2")
    == [0, 1, 2, 0, 1, 2]
}

test "a session that takes two routes to one number joins the ends of those routes" {
  apart = "start 1, down 2, right 3, start 1, left 2"
  expect places_in(shelf, apart) == [0, 1, 2, 0, 3]
  expect places_in(shelf, "{apart}, start 1, left 3, up 1, down 2, right 3")
    == [0, 1, 2, 0, 2, 0, 2, 0, 1, 2]
}

test "a label that only one element has joins a screen that was rebuilt" {
  expect places_in(
    shelf,
    "start 1 'Menu', down 2, right 3, ok 4, back 13, up 11 'Menu', down 12, right 13",
  ) == [0, 1, 2, 3, 2, 0, 1, 2]
}

test "even that label doesn't join two places that act differently" {
  places = places_in(shelf, "start 1, down 2 'B', up 2, start 1, left 2 'B', up 1")
  expect places[1] != places[4]
}

test "a label that several elements have is no reason to join" {
  expect places_in(shelf, "start 1, down 2 'Tile', start 1, left 2 'Tile'") == [0, 1, 0, 2]
}

test "two elements with the same label stay distinct when a key acts differently on them" {
  places = places_in(shelf, "start 1, down 2 'Tile', ok 3 'B', start 1, down 2 'Tile', ok 3 'C'")
  expect places[1] != places[4]
}

test "they also stay distinct when the difference is several keys away, and has no label" {
  places = places_in(
    shelf,
    "start 1, down 2 'Tile', right 3, right 3, start 1, down 2 'Tile', right 3, right 4",
  )
  expect places[1] != places[5]
}

test "a session that contradicts the first can still join a later one" {
  expect places_in(
    shelf,
    "start 1, down 2 'B', start 1, down 2 'C', start 1, down 2 'C', start 1, down 2 'B'",
  ) == [0, 1, 2, 3, 2, 3, 0, 1]
}

test "a dialog that's rebuilt is the same one, unless it acts differently or has another opener" {
  expect places_in(cinema, "start 1, ok 5, back 1, ok 6, back 1") == [0, 1, 0, 1, 0]
  expect places_in(cinema, "start 1, ok 5, back 5, back 1, ok 6, back 1") == [0, 1, 1, 0, 2, 0]
  expect places_in(cinema, "start 1, ok 5, back 1, right 2, ok 6") == [0, 1, 0, 2, 3]
}

test "a key that led to two tiles of one row doesn't make them one tile" {
  expect places_in(shelf, "start 1, down 2, right 3, right 4, up 1, down 4") == [0, 1, 2, 3, 0, 3]
}

test "a home whose label was never recorded isn't joined to a label that it can't have" {
  expect places_in(shelf, "start 1, left 2, ok 1, ok 2, ok 3 'Play'") == [0, 1, 0, 1, 2]
}

test "a label doesn't join sessions whose homes contradict each other" {
  expect places_in(shelf, "start 7 'Menu', left 8, start 8, left 8, right 4 'Menu'")
    == [0, 1, 2, 2, 3]
}

test "a label doesn't join two dialogs, since other tiles may have opened them" {
  expect places_in(cinema, "start 1, ok 2 'Play', up 3, right 4, ok 5 'Play'") == [0, 1, 2, 3, 4]
}

test "presses that expected different members don't keep two sessions apart" {
  expect places_in(rows, "start 1, down 2, right 3, up 1, down 3, start 7, down 8, right 9")
    == [0, 1, 2, 0, 2, 0, 1, 2]
}

test "but presses that expected the same member do, if they led to different ones" {
  setup = "start 1, down 2, right 3, up 1"
  places = places_in(rows, "{setup}, down 3, {setup}, down 2")
  expect places[0] != places[5]
}

test "two members aren't one place, just because one key led to both" {
  places = places_in(rows, "start 1, down 2, ok 3, ok 4, back 5, right 6, ok 7, ok 4, back 8")
  expect places[4] != places[8]
}

test "once elements are known, a renumbered member is joined wherever it was remembered" {
  design = designs.parse("d", rows)
  recordings = record(design, "start 1, down 2, right 3, down 4, up 3, ok 5, back 6, up 7, down 6")
  place_of = matching.find(design, recordings).map.place_of
  expect place_of[2] == place_of[6]
}
