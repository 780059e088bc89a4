import ./design as designs
import ./samples { cinema, record, shelf }

fn visits_on_shelf(text: Str) -> Text {
  design = designs.parse("d", shelf)
  find(design, record(design, text)).map(visit => "{visit.first}-{visit.last}").join(" ")
}

test "a visit lasts until the press that leaves the screen" {
  expect visits_on_shelf("start 1, down 2, right 3, ok 4, up 4, back 5")
    == "0-3 0-3 0-3 3-5 3-5 5-5"
}

test "a visit ends with its session" {
  expect visits_on_shelf("start 1, down 2, start 1") == "0-1 0-1 2-2"
}

test "a stop that isn't in the design may be on any screen" {
  expect visits_on_shelf("start 1, down 2 'Advert', down 3, up 1, down 4") == "0-1 1-2 2-3 3-4 3-4"
}

fn openers_in_cinema(text: Str) -> List<Size?> {
  design = designs.parse("d", cinema)
  find(design, record(design, text)).map(visit => visit.opener)
}

test "a dialog keeps its opener while another is open on top of it" {
  expect openers_in_cinema("start 1, right 2, ok 5, right 6, ok 7, ok 5, back 2, left 1, ok 5")
    == [none, none, 1, 1, 3, 1, none, none, 7]
}

test "an unknown stop is in the open dialog, unless it was seen outside or the key closes that" {
  expect openers_in_cinema("start 1, ok 2, up 3, down 2") == [none, 0, 0, 0]
  expect openers_in_cinema("start 1, up 2, ok 3 'Play', up 2") == [none, none, 1, none]
  expect openers_in_cinema("start 1, up 2, ok 3 'Play', back 4") == [none, none, 1, none]
}
