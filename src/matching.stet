// Builds the recorded map and pairs it with the design. Each job needs the other's answer, since
// it takes a pairing to see where a screen was rebuilt or a dialog opened. So both are done twice.
// If that finds faults, a simpler explanation is then looked for in the recordings themselves.
import ./blame { Blame }
import ./design { Design, ElementId, home }
import ./explaining
import ./focus_map { FocusMap }
import ./pairing { Pairing }
import ./recordings { Recordings }
import ./refining
import ./spreading

pub data Match { map: FocusMap, pairing: Pairing }

pub fn find(design: Design, take recordings: Recordings) -> Match {
  refined = refine_twice(design, recordings)
  to_beat = blame.of(design, refined.map, refined.pairing)

  // Nothing is simpler than one wrong move that accounts for everything.
  if to_beat <= (Blame { faults: 1 }) { return refined }

  elements = explaining.explain(design, refined.map.recordings, to_beat.faults) else return refined
  map = focus_map.build(design, refined.map.recordings, elements, is_certain: true)
  pairing = refining.without_rivals(design, map, carry_over(design, map, elements))
  if blame.of(design, map, pairing) < to_beat { Match { map, pairing } } else { refined }
}

fn refine_twice(design: Design, take recordings: Recordings) -> Match {
  draft = focus_map.build(design, recordings)
  drafted = refining.refine(design, draft, spreading.spread(design, draft))
  elements = draft.place_of.map(place => drafted.elements[place])

  map = focus_map.build(design, draft.recordings, elements)
  pairing = refining.refine(design, map, carry_over(design, map, elements))
  Match { map, pairing }
}

// Gives each place the element that its first sighting had, if that still fits.
fn carry_over(design: Design, map: FocusMap, elements: [ElementId?]) -> Pairing {
  var pairing = Pairing(map)
  for start in map.starts { pairing.assign(map, start, home) }
  for at, place in map.place_of {
    element = elements[at] else continue
    if pairing.elements[place] is none and design.can_show(element, map.places[place].label) {
      pairing.assign(map, place, element)
    }
  }

  pairing
}
