// Builds the recorded map and pairs it with the design. Each job needs the other's answer, since
// it takes a pairing to see where a screen was rebuilt or a dialog opened. So both are done twice.
import ./design { Design, ElementId, home }
import ./focus_map { FocusMap }
import ./pairing { Pairing }
import ./recordings { Recordings }
import ./refining
import ./spreading

pub data Match { map: FocusMap, pairing: Pairing }

pub fn find(design: Design, take recordings: Recordings) -> Match {
  draft = focus_map.build(design, recordings)
  drafted = refining.refine(design, draft, spreading.spread(design, draft))
  elements = draft.place_of.map(place => drafted.elements[place])

  map = focus_map.build(design, draft.recordings, elements)
  pairing = refining.refine(design, map, carry_over(design, map, elements))
  Match { map, pairing }
}

// Gives each place the element that its first sighting had, if that still fits.
fn carry_over(design: Design, map: FocusMap, elements: [ElementId?]) -> Pairing {
  var pairing = Pairing(map)
  for start in map.starts { pairing.assign(map, start, home) }
  for at, place in map.place_of {
    element = elements[at] else continue
    if pairing.elements[place] is none and design.can_show(element, map.places[place].label) {
      pairing.assign(map, place, element)
    }
  }

  pairing
}
