import ./design as designs
import ./samples { cinema, record, shelf }

// Returns how many sightings the design accounts for as it stands.
fn reach_in(design_text: Str, text: Str, habits: Habits = Habits {}) -> Size {
  design = designs.parse("d", design_text)
  recordings = record(design, text)
  var trace = Trace(design, recordings, habits)
  trace.follow(Map())
  trace.reach()
}

test "an element gets a new number only after its screen was left" {
  expect reach_in(shelf, "start 1, down 2, right 3, left 4") == 3
  expect reach_in(shelf, "start 1, down 2, right 3, ok 4, back 5, left 6") == 6
}

test "a number is one element throughout its session, and no longer" {
  expect reach_in(shelf, "start 1, down 2, right 3, ok 4, back 2") == 4
  expect reach_in(shelf, "start 1, down 2, start 2, down 1") == 4
}

test "only a dialog goes back to a number that it had before" {
  expect reach_in(cinema, "start 1, ok 5, back 2, ok 5, back 1") == 4
  expect reach_in(cinema, "start 1, ok 5, back 1, right 2, ok 6, back 2, left 1, ok 5") == 8
}

test "a label has to be one that the element can show" {
  expect reach_in(shelf, "start 1, down 2 'Tile', right 3 'Menu'") == 2
}

test "an app that reuses numbers still has to keep them apart within a visit" {
  habits = Habits { reuses_numbers: true }
  expect reach_in(shelf, "start 1, down 2, right 3, ok 3, back 2, left 1", habits) == 6
  expect reach_in(shelf, "start 1, down 2, right 1", habits) == 2
  expect reach_in(shelf, "start 1, down 2, right 3, left 4", habits) == 3
  expect reach_in(shelf, "start 1, down 2, right 3, ok 1 'Menu'", habits) == 3
}

test "a trace that's resumed forgets what the numbers before it meant" {
  design = designs.parse("d", shelf)
  recordings = record(design, "start 1, down 2, right 2, right 1, left 2, left 1")
  var trace = Trace(design, recordings)
  trace.follow(Map())
  expect trace.reach() == 2
  trace.resume(:designed(ElementId(3)), Map())
  expect trace.reach() == 5 and trace.stretch_start() == 2
}
