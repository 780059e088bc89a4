import ./design as designs
import ./samples { record, shelf }

fn map_of(text: Str) -> FocusMap {
  design = designs.parse("d", shelf)
  build(design, record(design, text))
}

test "a move is listed once, with the press that first made it" {
  map = map_of("start 1, down 2, up 1, down 2, down 2")
  expect map.moves.map(move => (Int(move.from), Int(move.to), move.press))
    == [(0, 1, 1), (1, 0, 2), (1, 1, 4)]
  expect map.places[1].moves_out.size == 2 and map.places[1].moves_in.size == 2
}

test "the start of a session isn't a move" {
  expect map_of("start 1, down 2, start 1").moves.size == 1
}
