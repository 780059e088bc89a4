// Pairs the recorded map with the design by spreading outward from home. It believes the design
// until a label or a number contradicts it.
import ./design { Design, ElementId, home }
import ./focus_map { FocusMap, PlaceId }
import ./pairing { Pairing }

pub fn spread(design: Design, map: FocusMap) -> Pairing {
  var pairing = Pairing(map)
  var queue = Deque<PlaceId>(), reached = copy map.starts
  for start in map.starts {
    pairing.assign(map, start, home)
    queue.push_back(start)
  }

  while queue.pop_front() is some(from) {
    for id in map.places[from].moves_out {
      move = map.moves[id]
      if pairing.elements[move.to] is not none { continue }

      element = choose(design, map, pairing, move.to, pairing.expected(design, map, move.press))
      pairing.assign(map, move.to, element)

      // A place that was passed while it had no element is visited again once it has one.
      if element is not none or not reached.has(move.to) { queue.push_back(move.to) }
      reached.add(move.to)
    }
  }

  pairing
}

fn choose(
  design: Design,
  map: FocusMap,
  pairing: Pairing,
  place: PlaceId,
  expected: ElementId?,
) -> ElementId? {
  label = map.places[place].label
  if expected is some(element)
      and design.can_show(element, label)
      and pairing.rivals(map, place, element).is_empty() {
    return element
  }

  only = try design.only_with_label(try label)
  if pairing.rivals(map, place, only).is_empty() { only } else { none }
}
