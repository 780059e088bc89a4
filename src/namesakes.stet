// Finds the stops that have an element's label, but can't be that element. A label is usually
// believed whatever its keys do, but not once the element itself has been seen to act otherwise.
import ./design { Design, ElementId, KeyId, Recall }
import ./focus_map { FocusMap, Move }
import ./pairing { Pairing }
import ./recordings { StopId }

// Returns the stops of each labeled place that no designed move led to, and on which a key went
// wrong that went as designed on another number of the same element.
pub fn find(design: Design, map: FocusMap, pairing: Pairing) -> Set<StopId> {
  var as_designed = Map<(ElementId, KeyId, Recall?), Move>(), led_to = copy map.starts
  for move in map.moves {
    from = pairing.elements[move.from] else continue
    to = pairing.elements[move.to] else continue
    if pairing.expected(design, map, move.press) != to { continue }
    as_designed[(from, move.key, move.recall)] = move

    // A way back would lead to an extra stop just as well.
    if design.elements[from].targets[move.key] is :element(_) | :group(_) { led_to.add(move.to) }
  }

  var genuine = Set<StopId>(), namesakes = Set<StopId>()
  for place in led_to { genuine.extend(map.places[place].stops) }
  for move in map.moves {
    (place, reached) = (map.places[move.from], pairing.elements[move.to])
    element = pairing.elements[move.from] else continue
    expected = pairing.expected(design, map, move.press) else continue
    other = as_designed.get((element, move.key, move.recall)) else continue
    if place.label is not none
        and reached != expected
        and reached != pairing.elements[other.to]
        and not place.stops.any(
          stop => genuine.has(stop) or map.places[other.from].stops.has(stop)
        ) {
      namesakes.extend(place.stops)
    }
  }

  namesakes
}
