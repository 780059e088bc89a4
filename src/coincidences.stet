// What a pairing has to put down to chance, rather than to a fault.
import ./design { Design, ElementId }
import ./focus_map { FocusMap }
import ./pairing { Pairing }
import ./recordings { SessionId }

// Returns each sighting at which an element first has a number that another had in its session, or
// a label that the design gives to another.
pub fn find(design: Design, map: FocusMap, pairing: Pairing) -> List<Size> {
  var holders = Map<(SessionId, Text), Set<ElementId?>>(), borrowed = Set<(ElementId, Text?)>()
  var found = List<Size>()
  for stop in map.recordings.stops {
    element = pairing.elements[map.place_of[stop.first_sighting]]
    edit of_number = holders.get_or_insert((stop.session, stop.number), Set())
    if of_number.add(element) and of_number.size > 1 { found.push(stop.first_sighting) }

    if element is some(id)
        and not design.can_show(id, stop.label)
        and borrowed.add((id, stop.label)) {
      found.push(stop.first_sighting)
    }
  }

  found
}
