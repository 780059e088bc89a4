// Says which element of the design each recorded place is.
import ./bookings { Bookings }
import ./design { Design, ElementId }
import ./focus_map { FocusMap, PlaceId }
import ./recordings { SessionId }

pub type Pairing {
  // A place without an element is an extra stop.
  pub readonly elements: SideTable<PlaceId, ElementId?>,
  // The places that have each element, by session. A dialog is counted afresh for each opener.
  holders: Map<(ElementId, SessionId, PlaceId?), Bookings> = Map(),
}

pub fn Pairing.new(map: FocusMap) -> Pairing {
  Pairing { elements: SideTable<PlaceId, ElementId?>.filled(map.places, none) }
}

pub fn Pairing.assign(edit self, map: FocusMap, place: PlaceId, element: ElementId?) {
  opener = map.places[place].opener
  for span in map.places[place].presence.spans {
    session = map.recordings.stop_at(span.first).session
    if @elements[place] is some(previous) {
      @holders[(previous, session, opener)].remove(place, span)
    }

    if element is some(next) {
      @holders.get_or_insert((next, session, opener), Bookings()).add(place, span)
    }
  }

  @elements[place] = element
}

// Returns the places that are paired with `element`, and that existed side by side with `place`. If
// there are any, they can't all be that element.
pub fn Pairing.rivals(self, map: FocusMap, place: PlaceId, element: ElementId) -> List<PlaceId> {
  opener = map.places[place].opener
  presence = map.places[place].presence
  var holders = Set<PlaceId>()
  for span in presence.spans {
    session = map.recordings.stop_at(span.first).session
    if @holders.get((element, session, opener)) is some(bookings) {
      bookings.find_during(span, edit holders)
    }
  }

  holders.keys()
    .filter(holder => holder != place and presence.coexists_with(map.places[holder].presence))
}

// Returns the element that the design has this press lead to, if that's known.
pub fn Pairing.expected(self, design: Design, map: FocusMap, press: Size) -> ElementId? {
  (from, key) = (map.place_of[press - 1], map.recordings.key_of(press))
  opener = if map.places[from].opener is some(place) { @elements[place] } else { none }
  design.destination(try @elements[from], key, opener, map.recalls[press])
}
