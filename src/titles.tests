import ./design as designs
import ./samples { films, record }

type Tile = Int where 2 <= it <= 4
type Film = Int where 0 <= it <= 2

test "rewinding leaves the titles that the earlier sightings gave" (
  seen: List<(Tile, Film)>,
  forgotten: List<(Tile, Film)>,
  landed_on: Film,
  opener: Tile,
) {
  design = designs.parse("d", films)
  all = seen + forgotten
  presses = all.map(((tile, film)) => ", up {tile} '{film}'").join("")
  recordings = record(design, "start 1{presses}, back 9 '{landed_on}'")
  var titles = Titles(design, recordings)
  for at, (tile, _) in all { titles.note(at + 1, ElementId(tile)) }
  titles.rewind(seen.size + 1)

  latest = Map.of_pairs(seen)
  holders = latest.keys().filter(tile => latest[tile] == landed_on)
  expected: Tile? = match holders {
    _ if not latest.has(opener) => none
    _ if holders.has(opener) => opener
    [only] => only
    else => none
  }

  expect titles.landing(all.size + 1, ElementId(opener)) == expected.map(tile => ElementId(tile))
}
