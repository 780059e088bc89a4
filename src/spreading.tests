import ./design as designs
import ./focus_map
import ./samples { names, record, shelf }

fn spread_on_shelf(text: Str) -> Text {
  design = designs.parse("d", shelf)
  map = focus_map.build(design, record(design, text))
  names(design, spread(design, map))
}

test "elements without labels, and tiles with the same one, are named by how they're reached" {
  expect spread_on_shelf("start 9, down 8, right 7 'Tile', right 6 'Tile', ok 5")
    == "menu a b c page_c"
}

test "a label that the design doesn't have is an extra stop" {
  expect spread_on_shelf("start 1, down 2 'Advert', down 3") == "menu ? ?"
}

test "a label that only one element has overrules the design" {
  expect spread_on_shelf("start 1, down 2 'C', back 3, left 4") == "menu page_c c b"
}

test "two places that exist together aren't the same element" {
  expect spread_on_shelf("start 1, up 2") == "menu ?"
  expect spread_on_shelf("start 1, down 2, right 3, left 4, up 1, down 2") == "menu a b ?"
}

test "an element has a new number only after its screen was left" {
  expect spread_on_shelf("start 1, down 2, right 3, left 4") == "menu a b ?"
  expect spread_on_shelf("start 1, down 2, right 3, ok 4, back 5, left 6") == "menu a b page_b b a"
}
