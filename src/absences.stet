// Where the highlight has been since it left a group. An app may only forget a member, or fail to,
// once another screen or dialog was shown, so keys that leave that visit out won't show the fault.
import ./design { Design, ElementId, GroupId, ScreenId }
import ./focus_map { FocusMap, PlaceId }
import ./pairing { Pairing }

// The member that last had the highlight, once that has been on these places in turn.
spec fn last_member(
  design: Design,
  pairing: Pairing,
  group: GroupId,
  places: [PlaceId],
) -> ElementId? {
  last = places.last() else return none
  if pairing.elements.get(last) is some(some(id)) and design.is_member(id, group) { return id }
  last_member(design, pairing, group, places[..places.size - 1])
}

// Whether the screen had the highlight since any member last did, and isn't the group's own.
spec fn is_visit(
  design: Design,
  pairing: Pairing,
  group: GroupId,
  places: [PlaceId],
  screen: ScreenId,
) -> Bool {
  last = places.last() else return false
  if pairing.elements.get(last) is some(some(id)) {
    if design.is_member(id, group) { return false }
    if design.elements.get(Int(id))?.screen == screen {
      return design.groups.get(Int(group))?.screen != screen
    }
  }

  is_visit(design, pairing, group, places[..places.size - 1], screen)
}

// The places of the press's session, up to the one that it was made from.
spec fn recorded_before(map: FocusMap, press: Int) -> [PlaceId] {
  sighting = map.recordings.sightings.get(press) else return []
  stop = map.recordings.stops.get(Int(sighting.stop)) else return []
  session = map.recordings.sessions.get(Int(stop.session)) else return []
  if session.start <= press <= map.place_of.size { map.place_of[session.start..press] } else { [] }
}

pub spec fn has_visit(
  design: Design,
  map: FocusMap,
  pairing: Pairing,
  group: GroupId,
  press: Int,
) -> Bool {
  recorded = recorded_before(map, press)
  last_member(design, pairing, group, recorded) is not none
    and any screen: ScreenId { is_visit(design, pairing, group, recorded, screen) }
}

// Whether the route's last press comes after the same member as it did when it was recorded, and
// after just the same visits. Another one might make the app forget.
pub spec fn repeats_visits(
  design: Design,
  map: FocusMap,
  pairing: Pairing,
  group: GroupId,
  route: [Size],
) -> Bool {
  last = route.last() else return false
  recorded = recorded_before(map, last)
  any places: List<PlaceId> {
    places.size == route.size
      and (every step, press in route { map.place_of.get(press - 1) == places[step] })
      and last_member(design, pairing, group, places)
        == last_member(design, pairing, group, recorded)
      and every screen: ScreenId {
        is_visit(design, pairing, group, places, screen)
          == is_visit(design, pairing, group, recorded, screen)
      }
  }
}

pub data Absence {
  group: GroupId,
  member: ElementId,       // The one that last had the highlight.
  visits: List<ScreenId>,  // The screens and dialogs that had it since, other than the group's own.
  unmade: List<ScreenId>,  // Those that the end of a route leaves to the keys before it.
}

// The absence that came before each press whose fault was only ever seen after a visit.
pub type Absences = Map<Size, Absence>

// Returns the group's absence once the highlight has been on these places, or none if no member
// has had it.
fn after(design: Design, pairing: Pairing, group: GroupId, places: [PlaceId]) -> Absence? {
  claim result?.member == last_member(design, pairing, group, places)
  claim if result is some(absence) {
    absence.group == group and absence.unmade == absence.visits and every screen: ScreenId {
      absence.visits.has(screen) == is_visit(design, pairing, group, places, screen)
    }
  }

  var visits = Set<ScreenId>()
  for at, place in reverse places {
    invariant last_member(design, pairing, group, places)
      == last_member(design, pairing, group, places[..at])
    invariant every screen: ScreenId {
      is_visit(design, pairing, group, places, screen)
        == (visits.has(screen) or is_visit(design, pairing, group, places[..at], screen))
    }

    id = pairing.elements[place] else continue
    element = design.elements[id]
    if element.groups.has(group) {
      return Absence { group, member: id, visits: visits.keys(), unmade: visits.keys() }
    }

    if element.screen != design.groups[group].screen { visits.add(element.screen) }
  }

  none
}

// Returns the group's absence at this press of the recordings, or none if that has no visit.
pub fn before(
  design: Design,
  map: FocusMap,
  pairing: Pairing,
  group: GroupId,
  press: Size,
) -> Absence? {
  claim (result is not none) == has_visit(design, map, pairing, group, press)

  start = map.recordings.sessions[map.recordings.stop_at(press).session].start
  absence = try after(design, pairing, group, map.place_of[start..press])
  if absence.visits.is_empty() { none } else { absence }
}

// Says whether going to these places makes all that's left of this absence, and no other visit.
pub fn Absence.is_made_by(self, design: Design, pairing: Pairing, places: [PlaceId]) -> Bool {
  made = after(design, pairing, @group, places) else return false
  made.member == @member
    and @unmade.all(screen => made.visits.has(screen))
    and made.visits.all(screen => @visits.has(screen))
}

// Says whether the route's last press had a visit, and comes after the same absence again.
pub fn is_repeated(
  design: Design,
  map: FocusMap,
  pairing: Pairing,
  group: GroupId,
  route: [Size],
) -> Bool {
  claim if result { repeats_visits(design, map, pairing, group, route) }

  absence = before(design, map, pairing, group, route[route.size - 1]) else return false
  absence.is_made_by(design, pairing, route.map(press => map.place_of[press - 1]))
}

// Returns what's left to make of these absences before the highlight is on this element, or none if
// that would spoil one.
pub fn left_before(
  design: Design,
  take absences: List<Absence>,
  highlighted: ElementId?,
) -> List<Absence>? {
  id = highlighted else return absences
  element = design.elements[id]
  absences.retain(absence => absence.member != id or not absence.unmade.is_empty())
  for edit absence in absences {
    is_allowed =
      element.screen == design.groups[absence.group].screen or absence.visits.has(element.screen)
    if element.groups.has(absence.group) or not is_allowed { return none }
    absence.unmade.retain(screen => screen != element.screen)
  }

  absences
}
