// Where the highlight has been since it left a group. An app may only forget a member, or fail to,
// once another screen or dialog was shown, so keys that leave that visit out won't show the fault.
import ./design { Design, ElementId, GroupId, ScreenId }
import ./focus_map { FocusMap, PlaceId }
import ./pairing { Pairing }

// The member that last had the highlight, once that has been on these places in turn.
spec fn last_member(
  design: Design,
  pairing: Pairing,
  group: GroupId,
  places: [PlaceId],
) -> ElementId? {
  last = places.last() else return none
  if pairing.elements.get(last) is some(some(id)) and design.is_member(id, group) { return id }
  last_member(design, pairing, group, places[..places.size - 1])
}

// Whether the screen had the highlight since any member last did, and isn't the group's own.
spec fn is_visit(
  design: Design,
  pairing: Pairing,
  group: GroupId,
  places: [PlaceId],
  screen: ScreenId,
) -> Bool {
  last = places.last() else return false
  if pairing.elements.get(last) is some(some(id)) {
    if design.is_member(id, group) { return false }
    if design.elements.get(Int(id))?.screen == screen {
      return design.groups.get(Int(group))?.screen != screen
    }
  }

  is_visit(design, pairing, group, places[..places.size - 1], screen)
}

// The places of the press's session, up to the one that it was made from.
spec fn recorded_before(map: FocusMap, press: Int) -> [PlaceId] {
  sighting = map.recordings.sightings.get(press) else return []
  stop = map.recordings.stops.get(Int(sighting.stop)) else return []
  session = map.recordings.sessions.get(Int(stop.session)) else return []
  if session.start <= press <= map.place_of.size { map.place_of[session.start..press] } else { [] }
}

pub spec fn has_visit(
  design: Design,
  map: FocusMap,
  pairing: Pairing,
  group: GroupId,
  press: Int,
) -> Bool {
  recorded = recorded_before(map, press)
  last_member(design, pairing, group, recorded) is not none
    and any screen: ScreenId { is_visit(design, pairing, group, recorded, screen) }
}

// Whether the route's last press comes after the same member as it did when it was recorded, and
// after just the same visits. Another one might make the app forget.
pub spec fn repeats_visits(
  design: Design,
  map: FocusMap,
  pairing: Pairing,
  group: GroupId,
  route: [Size],
) -> Bool {
  last = route.last() else return false
  recorded = recorded_before(map, last)
  any places: List<PlaceId> {
    places.size == route.size
      and (every step, press in route { map.place_of.get(press - 1) == places[step] })
      and last_member(design, pairing, group, places)
        == last_member(design, pairing, group, recorded)
      and every screen: ScreenId {
        is_visit(design, pairing, group, places, screen)
          == is_visit(design, pairing, group, recorded, screen)
      }
  }
}
