import ./design as designs
import ./focus_map
import ./samples { record, shelf }

// Returns the keys that lead to where the recording ends.
fn keys_to_end(text: Str, unsteady_key: Str = "") -> Text {
  design = designs.parse("d", shelf)
  map = focus_map.build(design, record(design, text))
  route = find(map, press => design.keys[map.recordings.key_of(press)] != unsteady_key)
    .to(map.place_of.size - 1)
  route.map(press => design.keys[map.recordings.key_of(press)]).join(" ")
}

test "a route leaves out the detours of the recording" {
  expect keys_to_end("start 1, up 1, down 2, right 3, up 1, down 2, right 3, right 4")
    == "down right right"
}

test "a route takes a shortcut that was recorded later" {
  expect keys_to_end("start 1, down 2, right 3, right 4, up 1, left 4, ok 5") == "left ok"
}

test "a route doesn't take a move of the design that was never recorded" {
  expect keys_to_end("start 1, left 4, left 3, left 2") == "left left left"
}

test "home takes no keys" { expect keys_to_end("start 1, down 2, up 1") == "" }

test "a route can use the moves of several sessions" {
  expect keys_to_end("start 1, down 2, right 3, up 1, left 3, start 7, down 8, right 9, ok 6")
    == "left ok"
}

test "a route goes around an unsteady move if it can" {
  expect keys_to_end("start 1, down 2, right 3, up 1, left 3", unsteady_key: "left") == "down right"
  expect keys_to_end("start 1, left 3", unsteady_key: "left") == "left"
}

fn repeated_keys(text: Str) -> Text {
  design = designs.parse("d", shelf)
  map = focus_map.build(design, record(design, text))
  var ways = find(map, _ => true)
  ways.avoid_shortcuts(design)
  ways.to(map.place_of.size - 1).map(press => design.keys[map.recordings.key_of(press)]).join(" ")
}

test "without shortcuts, a route repeats its session from where that last showed home's label" {
  expect repeated_keys("start 1, up 1, start 1, down 2, up 1, down 2") == "down up down"
  expect repeated_keys("start 1, down 2, up 1 'Menu', down 2, up 1, down 2") == "down up down"
}

test "but not for more keys than anyone could press" {
  expect repeated_keys("start 1{", down 2".repeat(1000)}").words().count() == 1000
  expect repeated_keys("start 1{", down 2".repeat(1001)}") == "down"
}
