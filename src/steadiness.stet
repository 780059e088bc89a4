// Finds the moves that can't be relied on, because the same key on the same element also led
// somewhere else, as when a row remembers which of its tiles was last highlighted.
import ./design { Design, ElementId, KeyId }
import ./focus_map { FocusMap, Move, PlaceId }
import ./pairing { Pairing }

type Origin =
  | designed(from: ElementId, expected: ElementId?)  // A dialog may lead back to many openers.
  | extra(PlaceId)

pub type Steadiness { unsteady: Set<(PlaceId, KeyId)> }

pub fn find(design: Design, map: FocusMap, pairing: Pairing) -> Steadiness {
  var outcomes = Map<(Origin, KeyId), Set<ElementId?>>()
  origins = map.moves.map(move => (origin_of(design, map, pairing, move), move.key))
  for at, move in map.moves {
    outcomes.get_or_insert(origins[at], Set()).add(pairing.elements[move.to])
  }

  var unsteady = Set<(PlaceId, KeyId)>()
  for at, move in map.moves {
    if outcomes[origins[at]].size > 1 { unsteady.add((move.from, move.key)) }
  }

  Steadiness { unsteady }
}

fn origin_of(design: Design, map: FocusMap, pairing: Pairing, move: Move) -> Origin {
  from = pairing.elements[move.from] else return :extra(move.from)
  :designed(from, expected: pairing.expected(design, map, move.from, move.key))
}

pub fn Steadiness.is_steady(self, from: PlaceId, key: KeyId) -> Bool {
  not @unsteady.has((from, key))
}

pub fn Steadiness.is_all_steady(self) -> Bool { @unsteady.is_empty() }
