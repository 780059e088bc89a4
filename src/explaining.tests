import ./design as designs
import ./samples { cinema, films, record, rows }

// Lists each sighting's element. `?` is an extra stop.
fn explained(design_text: Str, text: Str) -> Text? {
  design = designs.parse("d", design_text)
  (try explain(design, record(design, text), faults: 2)).elements()
    .map(element => if element is some(id) { design.elements[id].name } else { "?" })
    .join(" ")
}

test "a wrong move may be shown up only by a later session" {
  expect explained(films, "start 1, down 2, right 3, start 1, down 2, right 3, right 3, left 4")
    == "featured new1 new3 featured new1 new3 new3 new2"
}

test "where several elements fit equally well, the first in the design is taken" {
  expect explained(films, "start 1, right 2 'Search', right 3, ok 4 'Play', back 5")
    == "featured search new1 play new1"
}

test "a new stop is an extra one if no later press shows what it is" {
  expect explained(films, "start 1, right 2 'Search', right 3") == "featured search ?"
}

test "the elements after an extra stop are named, whichever key left it" {
  expect explained(cinema, "start 1, ok 2, right 3, right 4 'Buy', back 5") == "a play ? buy a"
  expect explained(
    films,
    "start 1, right 2 'Search', right 3, left 2, right 3, down 4, down 5, down 5, right 6, right 6",
  ) == "featured search ? search ? new2 top2 top2 top3 top3"
}

test "two wrong moves in one session are both found" {
  recording = "start 1, right 2 'Search', right 3, ok 4, back 5, left 6, left 7, left 7, down 8, down 9, ok 10, back 11, up 12, right 12, up 13 'Featured'"
  expect explained(films, recording)
    == "featured search new3 play new3 new2 new1 new1 top1 top3 play top3 new3 new3 featured"
}

test "a wrong move is found though the same key was right before and after it" {
  recording = "start 1, right 2 'Search', right 2, right 3, ok 4, back 5, left 6, left 7, left 7, up 8, right 9, right 9"
  expect explained(films, recording)
    == "featured search search new3 play new3 new2 new1 new1 featured search search"
}

// Lists each sighting's element, and then what else the survey found.
fn surveyed(design_text: Str, text: Str) -> Text? {
  design = designs.parse("d", design_text)
  found = try survey(design, record(design, text))
  var words =
    found.spots.map(spot => if spot is :designed(id) { design.elements[id].name } else { "?" })
  if found.habits.reuses_numbers { words.push("(reuses numbers)") }
  if found.habits.borrows_labels { words.push("(borrows labels)") }
  if not found.is_complete { words.push("(incomplete)") }
  words.join(" ")
}

test "a survey finds a wrong move in an app that reuses numbers" {
  session = "start 1, down 3, right 3, ok 1, right 2, back 3, up 1, right 2, down 3, ok 1, back 3"
  names = "featured new1 new1 play cancel new1 featured search new1 play new1"
  expect surveyed(films, "{session}, {session}") == "{names} {names} (reuses numbers)"
}

test "a survey finds a wrong move in an app whose film is called what a button is" {
  session = "start 1, down 3 'Search', down 4, right 4, up 3, right 5, left 3, ok 6 'Play'"
  names = "featured new1 top1 top1 new1 new2 new1 play"
  expect surveyed(films, "{session}, {session}") == "{names} {names} (borrows labels)"
}

test "a survey names what it can, though a snag is left" {
  expect surveyed(samples.shelf, "start 1, up 2 'Advert', up 2, up 1, down 3, right 4, ok 5 'B'")
    == "menu ? ? menu a b page_b (incomplete)"
}

// Returns the cost of the simplest explanation on rows that remember, in which a lapse would show.
fn cost_on_rows(text: Str) -> Int? {
  design = designs.parse("d", rows)
  explain(design, record(design, text), faults: 2)?.cost
}

test "a key that goes wrong for just one member is no lapse" {
  (to_new2, to_new3) = ("right 3, up 1, down 3", "right 4, up 1, down 2, right 3, left 2")
  expect cost_on_rows("start 1, down 2, {to_new2}, {to_new3}, {to_new2}, {to_new3}")
    == wrong_move + by_memory
}

test "nor is one that leads to the wrong group, or on from an extra stop to the right one" {
  expect cost_on_rows("start 1, up 2, right 3, up 1, up 3, right 4, right 4, up 1, up 4, up 1")
    == wrong_move + by_memory
  advert = "down 9 'Advert'"
  expect cost_on_rows("start 1, {advert}, down 2, right 3, up 1, {advert}, down 3, left 2, up 1")
    == extra_stop + likely_key_on_extra + by_memory
}
