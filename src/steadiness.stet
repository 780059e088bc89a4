// Finds the moves that can't be relied on, because the same key on the same element also led
// somewhere else, though the design expected the same of it.
import ./design { Design, ElementId, GroupId, KeyId, Recall }
import ./focus_map { FocusMap, Move, PlaceId }
import ./pairing { Pairing }

// An extra stop may be several places, so it's known by a move that led to it.
type Origin =
  | designed(from: ElementId, expected: ElementId?)  // A dialog may lead back to many openers.
  | extra(after: Outcome, key: KeyId)

type Outcome = designed(ElementId) | extra(label: Text?) | stays_on_extra

pub type Steadiness { unsteady: Set<(PlaceId, KeyId, Recall?)> }

pub fn find(
  design: Design,
  map: FocusMap,
  pairing: Pairing,
  fickle_groups: [GroupId] = [],
) -> Steadiness {
  var outcomes = Map<(Origin, KeyId, Recall?), Set<Outcome>>()
  origins = map.moves.map(move => origins_of(design, map, pairing, move))
  for at, move in map.moves {
    is_staying = move.from == move.to and pairing.elements[move.to] is none
    outcome: Outcome = if is_staying { :stays_on_extra } else { landing_on(map, pairing, move.to) }
    for origin in origins[at] {
      outcomes.get_or_insert((origin, move.key, move.recall), Set()).add(outcome)
    }
  }

  var unsteady = Set<(PlaceId, KeyId, Recall?)>()
  for at, move in map.moves {
    is_fickle = move.recall is some(recall) and fickle_groups.has(recall.group)
    if is_fickle or origins[at].any(origin => differ(outcomes[(origin, move.key, move.recall)])) {
      unsteady.add((move.from, move.key, move.recall))
    }
  }

  Steadiness { unsteady }
}

fn origins_of(design: Design, map: FocusMap, pairing: Pairing, move: Move) -> Set<Origin> {
  if pairing.elements[move.from] is some(from) {
    expected = pairing.expected(design, map, move.press)
    return Set.of([Origin.designed(from, expected)])
  }

  ways_in =
    map.places[move.from].moves_in.map(id => map.moves[id]).filter(way => way.from != way.to)
  Set.of(ways_in.map(way => Origin.extra(landing_on(map, pairing, way.from), way.key)))
}

fn landing_on(map: FocusMap, pairing: Pairing, place: PlaceId) -> Outcome {
  :designed(pairing.elements[place] else return :extra(map.places[place].label))
}

// An extra stop whose label wasn't captured may be any other.
fn differ(outcomes: Set<Outcome>) -> Bool {
  outcomes.size > 2 or (outcomes.size == 2 and not is_one_extra_stop(outcomes))
}

fn is_one_extra_stop(outcomes: Set<Outcome>) -> Bool {
  outcomes.has(:extra(none)) and outcomes.all(outcome => outcome is :extra(_))
}

pub fn Steadiness.is_steady(self, map: FocusMap, press: Size) -> Bool {
  not @unsteady.has((map.place_of[press - 1], map.recordings.key_of(press), map.recalls[press]))
}

pub fn Steadiness.is_all_steady(self) -> Bool { @unsteady.is_empty() }
