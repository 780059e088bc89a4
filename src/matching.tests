import ./design as designs
import ./samples { cinema, names, record }

fn matched(design_text: Str, text: Str) -> Text {
  design = designs.parse("d", design_text)
  found = find(design, record(design, text))
  names(design, found.pairing)
}

test "a shared dialog without labels is still split by opener after an extra stop" {
  tiles = cinema.replace("b left=a", "b \"Tile\" left=a").replace("c left=b", "c \"Tile\" left=b")
  expect matched(tiles, "start 1, right 9 'Advert', right 2, ok 5, back 2, right 3, ok 5, back 3")
    == "a ? b play c play"
}
