// Compares each recorded press with the design, once the places have been paired.
import ./design { Design, ElementId, KeyId }
import ./focus_map { FocusMap, PlaceId }
import ./pairing { Pairing }
import ./routes { Route, Routes }

// A key on an element of the design.
pub data Trial { from: ElementId, key: KeyId }

// Presses with the same problem are reported as one fault.
pub type Problem =
  | wrong_move(Trial, to: ElementId)
  | extra_stop(Trial, label: Text?)
  | further_stop(PlaceId)  // An extra stop that no designed move led to.

pub data Fault {
  problem: Problem,
  presses: List<Size>,  // Every press that showed it.
  example: Size,        // The one that's easiest to reach.
  approach: Route,      // The way to where that press was made.
}

// Returns the faults, in the order that they were first seen.
pub fn faults(design: Design, pairing: Pairing, ways: Routes) -> List<Fault> {
  map = ways.map
  var faults = List<Fault>()
  for problem, presses in presses_by_problem(design, map, pairing) {
    example = presses.min_by(press => ways.efforts[map.place_of[press - 1]])
      else panic("a problem comes from a press")
    faults.push(Fault { problem, presses, example, approach: ways.to(map.place_of[example - 1]) })
  }

  faults
}

fn presses_by_problem(design: Design, map: FocusMap, pairing: Pairing) -> Map<Problem, List<Size>> {
  // An extra stop that a designed move led to is reported under that move.
  var explained = Set<PlaceId>()
  for move in map.moves {
    if pairing.expected(design, map, move.from, move.key) is not none { explained.add(move.to) }
  }

  var groups = Map<Problem, List<Size>>()
  for press, sighting in map.recordings.sightings {
    key = sighting.key else continue
    (from, to) = (map.place_of[press - 1], map.place_of[press])
    problem = problem_of(design, map, pairing, from, key, to) else continue
    if problem is :further_stop(place) and explained.has(place) { continue }
    groups.get_or_insert(problem, []).push(press)
  }

  groups
}

fn problem_of(
  design: Design,
  map: FocusMap,
  pairing: Pairing,
  from: PlaceId,
  key: KeyId,
  to: PlaceId,
) -> Problem? {
  reached = pairing.elements[to]
  if pairing.elements[from] is some(start)
      and pairing.expected(design, map, from, key) is some(expected) {
    trial = Trial { from: start, key }
    end = reached else return :extra_stop(trial, label: map.places[to].label)
    return if end == expected { none } else { :wrong_move(trial, to: end) }
  }

  // The design doesn't say where a key leads from an extra stop, or from a dialog that one opened.
  if reached is none and from != to { :further_stop(to) } else { none }
}

// Returns the keys that no recording tried on an element, in the design's order.
pub fn untested(design: Design, map: FocusMap, pairing: Pairing) -> List<Trial> {
  var tried = Set<Trial>()
  for press, sighting in map.recordings.sightings {
    key = sighting.key else continue
    if pairing.elements[map.place_of[press - 1]] is some(from) { tried.add(Trial { from, key }) }
  }

  var untested = List<Trial>()
  for from: ElementId, _ in design.elements {
    for key: KeyId, _ in design.keys {
      if not tried.has(Trial { from, key }) { untested.push(Trial { from, key }) }
    }
  }

  untested
}
