// Compares each recorded press with the design, once the places have been paired.
import ./design { Design, ElementId, KeyId }
import ./focus_map { FocusMap, PlaceId }
import ./pairing { Pairing }
import ./routes { Route }

// A key on an element of the design.
pub data Trial { from: ElementId, key: KeyId }

// Presses with the same problem are reported as one fault.
pub type Problem =
  | wrong_move(Trial, to: ElementId)
  | extra_stop(Trial, label: Text?)
  | further_stop(PlaceId)  // An extra stop that was only reached from other extra stops.

pub data Fault {
  problem: Problem,
  presses: List<Size>,  // Every press that showed it.
  example: Size,        // The one that's nearest to home.
  approach: Route,      // The way to where that press was made.
}

// Returns the faults, in the order that they were first seen.
pub fn faults(design: Design, map: FocusMap, pairing: Pairing) -> List<Fault> {
  ways = routes.find(map)
  var faults = List<Fault>()
  for problem, presses in presses_by_problem(design, map, pairing) {
    example = presses.min_by(press => ways.lengths[map.place_of[press - 1]])
      else panic("a problem comes from a press")
    faults.push(Fault { problem, presses, example, approach: ways.to(map.place_of[example - 1]) })
  }

  faults
}

fn presses_by_problem(design: Design, map: FocusMap, pairing: Pairing) -> Map<Problem, List<Size>> {
  var groups = Map<Problem, List<Size>>()
  is_next_to_design = next_to_design(map, pairing)
  for press, sighting in map.recordings.sightings {
    key = sighting.key else continue
    (from, to) = (map.place_of[press - 1], map.place_of[press])
    problem = problem_of(design, map, pairing, from, key, to) else continue
    if problem is :further_stop(place) and is_next_to_design.has(place) { continue }
    groups.get_or_insert(problem, []).push(press)
  }

  groups
}

// Returns the places that a key led to from an element of the design.
fn next_to_design(map: FocusMap, pairing: Pairing) -> Set<PlaceId> {
  Set.of(map.moves.filter(move => pairing.elements[move.from] is not none).map(move => move.to))
}

fn problem_of(
  design: Design,
  map: FocusMap,
  pairing: Pairing,
  from: PlaceId,
  key: KeyId,
  to: PlaceId,
) -> Problem? {
  match (pairing.elements[from], pairing.elements[to]) {
    (some(start), some(end)) => {
      expected = try pairing.expected(design, map, from, key)
      if end == expected { none } else { :wrong_move(Trial { from: start, key }, to: end) }
    }
    (some(start), none) => :extra_stop(Trial { from: start, key }, label: map.places[to].label)
    (none, none) if from != to => :further_stop(to)
    (none, _) => none  // The design has nothing to say about the keys on an extra stop.
  }
}

// Returns the keys that no recording tried on an element, in the design's order.
pub fn untested(design: Design, map: FocusMap, pairing: Pairing) -> List<Trial> {
  var tried = Set<Trial>()
  for press, sighting in map.recordings.sightings {
    key = sighting.key else continue
    if pairing.elements[map.place_of[press - 1]] is some(from) { tried.add(Trial { from, key }) }
  }

  var untested = List<Trial>()
  for from: ElementId, _ in design.elements {
    for key: KeyId, _ in design.keys {
      if not tried.has(Trial { from, key }) { untested.push(Trial { from, key }) }
    }
  }

  untested
}
