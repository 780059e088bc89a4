// What a pairing has to put down to chance, rather than to a fault.
import ./design { Design, ElementId, KeyId }
import ./focus_map { FocusMap }
import ./pairing { Pairing }
import ./recordings { Recordings, SessionId, StopId }

// Returns each sighting at which an element first has a number that another had in its session, or
// at which a move first leads to a label that the design gives to another element. A label counts
// for each move, since it takes a wrong move for each to explain it away.
pub fn find(design: Design, map: FocusMap, pairing: Pairing) -> List<Size> {
  var holders = Map<(SessionId, Text), Set<ElementId?>>()
  var borrowed = Set<(ElementId, Text?)>(), ways_in = Set<(ElementId?, KeyId?, ElementId, Text?)>()
  var found = List<Size>()
  for at, sighting in map.recordings.sightings {
    (stop, element) = (map.recordings.stop_at(at), pairing.elements[map.place_of[at]])
    edit of_number = holders.get_or_insert((stop.session, stop.number), Set())
    if of_number.add(element) and of_number.size > 1 { found.push(at) }

    id = element else continue
    if design.can_show(id, stop.label) { continue }
    from = if sighting.key is none { none } else { pairing.elements[map.place_of[at - 1]] }
    is_new_label = borrowed.add((id, stop.label))
    is_new_way = from != element and ways_in.add((from, sighting.key, id, stop.label))
    if is_new_label or is_new_way { found.push(at) }
  }

  found
}

// An app that has more lapses than both of these is taken to be reusing its numbers.
const max_lapses = 20
const max_lapse_percent = 5

// Says whether a key that's pressed again on the same number often moves where it had stayed put,
// or the reverse. That needs no pairing, and takes no time.
pub fn is_reuse_evident(recordings: Recordings) -> Bool {
  var first_moved = Map<(StopId, KeyId), Bool>(), presses = 0, lapses = 0
  for press, sighting in recordings.sightings {
    key = sighting.key else continue
    (from, moved) = (recordings.sightings[press - 1].stop, recordings.changes_number(press))
    presses += 1
    if first_moved.get_or_insert((from, key), moved) != moved { lapses += 1 }
  }

  repeats = presses - first_moved.size
  lapses > max_lapses and lapses * 100 > repeats * max_lapse_percent
}
