import ./design as designs
import ./samples { cinema, names, record, shelf }
import ./spreading

fn refined(design_text: Str, text: Str) -> Text {
  design = designs.parse("d", design_text)
  map = focus_map.build(design, record(design, text))
  names(design, refine(design, map, spreading.spread(design, map)))
}

test "a skipped tile is found by what the tiles after it open" {
  expect refined(shelf, "start 1, down 2, right 3, ok 4 'C', back 3, right 5, ok 6 'D'")
    == "menu a c page_c d page_d"
}

test "a skipped tile is found by going back over it" {
  expect refined(shelf, "start 1, down 2, right 3, left 4, left 2") == "menu a c b"
}

test "an extra stop is found among tiles that have its label" {
  recording = "start 1, down 2 'Tile', right 9 'Tile', right 3 'Tile', ok 4 'B', back 3, right 5 'Tile', ok 6 'C'"
  expect refined(shelf, recording) == "menu a ? b page_b c page_c"
}

test "the pairing carries on beyond an extra stop" {
  expect refined(shelf, "start 1, down 9 'Advert', down 2") == "menu ? a"
  expect refined(shelf, "start 1, down 9 'Advert', down 2, right 3, ok 4 'B'")
    == "menu ? a b page_b"
}

test "an extra stop without a label is found before the element that it was taken for" {
  expect refined(cinema, "start 1, ok 2, right 3, right 4 'Buy'") == "a play ? buy"
}

test "the design is believed when the recording fits it as well as it fits anything" {
  expect refined(shelf, "start 1, down 2, right 3, right 3") == "menu a b"
}

test "two places that existed together never get the same element" {
  expect refined(shelf, "start 1 'Menu', up 2 'Menu', down 3, up 2, down 3") == "menu ? a"
}

test "an element with a label of its own is recognized even if all its moves are wrong" {
  expect refined(shelf, "start 1, up 2 'B', up 2, back 2, left 1, up 2, right 1") == "menu page_b"
}
