import ./design as designs
import ./focus_map
import ./matching
import ./samples { outings, record, rows, shelf }
import ./spreading

// Returns the keys that lead to where the recording ends.
fn keys_to_end(text: Str, unsteady_key: Str = "") -> Text {
  design = designs.parse("d", shelf)
  map = focus_map.build(design, record(design, text))
  pairing = spreading.spread(design, map)
  route = find(
    design,
    map,
    pairing,
    press => design.keys[map.recordings.key_of(press)] != unsteady_key,
  ).to(map.place_of.size - 1)
  route.map(press => design.keys[map.recordings.key_of(press)]).join(" ")
}

test "a route leaves out the detours of the recording" {
  expect keys_to_end("start 1, up 1, down 2, right 3, up 1, down 2, right 3, right 4")
    == "down right right"
}

test "a route takes a shortcut that was recorded later" {
  expect keys_to_end("start 1, down 2, right 3, right 4, up 1, left 4, ok 5") == "left ok"
}

test "a route doesn't take a move of the design that was never recorded" {
  expect keys_to_end("start 1, left 4, left 3, left 2") == "left left left"
}

test "home takes no keys" { expect keys_to_end("start 1, down 2, up 1") == "" }

test "a route can use the moves of several sessions" {
  expect keys_to_end("start 1, down 2, right 3, up 1, left 3, start 7, down 8, right 9, ok 6")
    == "left ok"
}

test "a route goes around an unsteady move if it can" {
  expect keys_to_end("start 1, down 2, right 3, up 1, left 3", unsteady_key: "left") == "down right"
  expect keys_to_end("start 1, left 3", unsteady_key: "left") == "left"
}

fn repeated_keys(text: Str) -> Text {
  design = designs.parse("d", shelf)
  map = focus_map.build(design, record(design, text))
  pairing = spreading.spread(design, map)
  var ways = find(design, map, pairing, _ => true)
  ways.avoid_shortcuts()
  ways.to(map.place_of.size - 1).map(press => design.keys[map.recordings.key_of(press)]).join(" ")
}

test "without shortcuts, a route repeats its session from where that last showed home's label" {
  expect repeated_keys("start 1, up 1, start 1, down 2, up 1, down 2") == "down up down"
  expect repeated_keys("start 1, down 2, up 1 'Menu', down 2, up 1, down 2") == "down up down"
}

test "but not for more keys than anyone could press" {
  expect repeated_keys("start 1{", down 2".repeat(1000)}").words().count() == 1000
  expect repeated_keys("start 1{", down 2".repeat(1001)}") == "down"
}

table Way {
  search
  session  // As if the search had found nothing.
  no_shortcut
}

// Returns the keys that repeat the recording's last press, on rows that remember.
fn keys_on_rows(text: Str, way: Way, design_text: Str = rows) -> Text {
  design = designs.parse("d", design_text)
  matched = matching.find(design, record(design, text))
  var ways = find(design, matched.map, matched.pairing, _ => true)
  if way is :session { ways.best_steps.clear() }
  if way is :no_shortcut { ways.avoid_shortcuts() }
  route = ways.through(matched.map.place_of.size - 1)
  expect memory.is_set_up(design, matched.map, matched.pairing, route)
  route.map(press => design.keys[matched.map.recordings.key_of(press)]).join(" ")
}

test "a route sets up the member that its moves rely on, and leaves out other detours" {
  recording = "start 1, right 6, left 1, down 2, right 3, right 5, left 3, up 1, up 1, down 3"
  expect keys_on_rows(recording, each(Way.search, :session)) == "down right up down"
}

test "a route doesn't enter a row at its first member, if that was never recorded from there" {
  recording = "start 1, down 2, right 3, up 1, right 6, down 3, right 5, down 4, right 7, up 5"
  expect keys_on_rows(recording, each(Way.search, :session)) == "down right right down right up"
  expect keys_on_rows("start 1, down 2, right 3, up 1, right 6, down 3", each(Way.all))
    == "down right up right down"
}

test "a detour in a dialog is left out if that closes before its memory is needed" {
  opened = "start 1, down 2, ok 20, right 21, left 20"
  expect keys_on_rows(
    "{opened}, right 21, back 2, ok 20, down 22, up 20",
    each(Way.search, :session),
  ) == "down ok down up"
}

test "a key that completes a move to a group from an extra stop relies on the same member" {
  advert = "down 9 'Advert'"
  expect keys_on_rows("start 1, {advert}, down 2, right 3, up 1, {advert}, down 3", each(Way.all))
    == "down down right up down down"
}

test "without shortcuts, a route goes back past home's label only for what it has to set up" {
  (set_up, idle) = ("down 2, right 3, up 1 'Featured'", "right 6, left 1 'Featured'")
  expect keys_on_rows("start 1, {idle}, {set_up}, {idle}, down 3", :no_shortcut)
    == "down right up down"
  expect keys_on_rows("start 1, {set_up}, right 6", :no_shortcut) == "right"
}

test "a group of one needs no setting up, so its move gets the shortest route" {
  design = "screen s\n a right=b down=c\n b down=c\n c up=a ok=only\n d\ngroup only d"
  expect keys_on_rows(
    "start 1, down 3, start 1, right 2, down 3, up 1, down 3, up 1, right 2, down 3, ok 4",
    :search,
    design,
  ) == "down ok"
}

// Returns the keys that repeat the recording's last press, which is a move to the first group.
fn keys_with_visits(
  text: Str,
  way: Way,
  unsteady_press: Size = 0,
  design_text: Str = outings,
) -> Text {
  design = designs.parse("d", design_text)
  matched = matching.find(design, record(design, text))
  (map, pairing, press) = (matched.map, matched.pairing, matched.map.place_of.size - 1)
  var ways = find(design, map, pairing, each => each != unsteady_press)
  if way is :session { ways.best_steps.clear() }
  if way is :no_shortcut { ways.avoid_shortcuts() }
  absence = absences.before(design, map, pairing, GroupId(0), press) else panic("it has a visit")
  route = ways.through_visits(press, Map.of_pairs([(press, absence)]))
  expect memory.is_set_up(design, map, pairing, route)
    and absences.is_repeated(design, map, pairing, GroupId(0), route)
  route.map(each => design.keys[map.recordings.key_of(each)]).join(" ")
}

const to_settings = "ok 40 'Volume', back 1 'Featured'"

test "a route makes a visit once, even if that's a detour from home" {
  recording = "start 1, {to_settings}, down 2, right 3, up 1, {to_settings}, {to_settings}, down 3"
  expect keys_with_visits(recording, each(Way.all)) == "down right up ok back down"
}

test "it highlights the member first, even if that's the one that a group starts with" {
  recording = "start 1, down 2, up 1 'Featured', {to_settings}, down 2"
  expect keys_with_visits(recording, each(Way.all)) == "down up ok back down"
}

test "without shortcuts it keeps its other detours, unless nobody could press so many keys" {
  (set_up, rest) = ("start 1, down 2, right 3", "up 1, {to_settings}, down 3")
  expect keys_with_visits("{set_up}, up 1, down 3, {rest}", :no_shortcut)
    == "down right up down up ok back down"
  expect keys_with_visits("{set_up}{", up 1, down 3".repeat(500)}, {rest}", :no_shortcut)
    == "down right up ok back down"
}

// The dialog is opened from top1 by the fourth press, and from top2 in the second session.
const two_ways_to_visit = "start 1, down 2, right 3, down 4, ok 10, back 4, start 1, down 2, right 3, down 4, right 5, ok 10, back 5, left 4, up 3"

test "a visit is made the shortest way, even if another session recorded that" {
  expect keys_with_visits(two_ways_to_visit, :search) == "down right down ok back up"
  expect keys_with_visits(two_ways_to_visit, :session) == "down right down right ok back left up"
}

test "but not by an unsteady move, if there's another way" {
  expect keys_with_visits(two_ways_to_visit, :search, unsteady_press: 4)
    == "down right down right ok back left up"
}

test "nor by way of a screen that the press didn't visit" {
  design = "screen s\n a right=b\n b down=c ok=x\n c down=d\n d down=e\n e ok=y up=row\ngroup row a b\nscreen t\n x ok=e\ndialog u\n y back=opener"
  recording =
    "start 1, right 2, ok 8, ok 5, start 1, right 2, down 3, down 4, down 5, ok 9, back 5, up 2"
  expect keys_with_visits(recording, :search, design_text: design)
    == "right down down down ok back up"
}

test "thirty visits that were recorded in a roundabout order take three keys each" {
  var design = "screen menu\n", recording = "start 0, ok 100, right 101, back 0"
  for entry in 0..31 {
    design.add(" m{entry} ok=g{entry} right=m{(entry + 1) % 31}\n")
  }

  for entry in 0..31 {
    design.add("screen s\n a{entry} right=b{entry} back=m{entry}\n b{entry} back=m{entry}\n")
    design.add("group g{entry} a{entry} b{entry}\n")
  }

  for step in 1..=31 * 7 {
    at = step % 31
    recording.add(", right {at}")
    if step % 7 == 0 and at != 0 { recording.add(", ok {100 + 2 * at}, back {at}") }
  }

  expect keys_with_visits("{recording}, ok 101", :search, design_text: design)
    == "ok right back{" right ok back".repeat(30)} right ok"
}
