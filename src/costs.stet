// How hard a pairing is to believe. Each thing that would have to be wrong with the app has a cost,
// so the cheapest pairing is the simplest explanation of the recordings.
import ./design { Design, ElementId, KeyId }
import ./focus_map { FocusMap, Move, MoveId, PlaceId }
import ./pairing { Pairing }

// An extra stop with one way in costs a little more than a wrong move. The tests in report.tests
// measure how well these weights find bugs.
const wrong_move = 10
const extra_stop = 6
const extra_with_designed_label = 11
const move_to_extra = 5
const unexplained_move = 2
const rival = 15

// What a group remembers comes from earlier names, so the wrong member may only mean that those
// are wrong.
const other_member = 2

pub type Costs {
  design: read Design,
  map: read FocusMap,

  // The moves whose cost depends on each place.
  moves_of: SideTable<PlaceId, List<MoveId>>,
  sources: Map<(KeyId, ElementId), List<ElementId>>,  // The design's moves, by where they end.
}

pub fn Costs.new(design: Design, map: FocusMap) -> Costs {
  var moves_of = SideTable<PlaceId, List<MoveId>>.filled(map.places, [])
  for id: MoveId, move in map.moves {
    var places = Set.of([move.from, move.to])
    places.extend(leading_to(map, move))
    if map.places[move.from].opener is some(opener) { places.add(opener) }
    for place in places { moves_of[place].push(id) }
  }

  var sources = Map<(KeyId, ElementId), List<ElementId>>()
  for from: ElementId, element in design.elements {
    for key: KeyId, _ in design.keys {
      if element.targets[key] is :element(to) { sources.get_or_insert((key, to), []).push(from) }
    }
  }

  Costs { design, map, moves_of, sources }
}

// Returns the part of the cost that depends on this place, if it were paired with `element`.
pub fn Costs.of_place(self, pairing: Pairing, place: PlaceId, element: ElementId?) -> Int {
  own = match element {
    some(id) => rival * pairing.rivals(@map, place, id).size
    none if @map.places[place].label is some(label) and not @design.with_label(label).is_empty() =>
      extra_with_designed_label
    none => extra_stop
  }

  moves = @moves_of[place].sum(move => {
    @of_move(move, each => if each == place { element } else { pairing.elements[each] })
  })

  own + moves
}

// Returns about how many steps `of_place` takes.
pub fn Costs.work_for(self, place: PlaceId) -> Int {
  @moves_of[place].size + @map.places[place].presence.spans.size
}

fn Costs.of_move(self, id: MoveId, element_of: fn(PlaceId) -> ElementId?) -> Int {
  move = @map.moves[id]
  from = element_of(move.from) else {
    is_carrying_on = element_of(move.to) is some(to) and @interrupted(move, element_of).has(to)
    return if is_carrying_on { 0 } else { unexplained_move }
  }

  opener = if @map.places[move.from].opener is some(place) { element_of(place) } else { none }
  expected = @design.destination(from, move.key, opener, move.recall) else return unexplained_move
  to = element_of(move.to) else return move_to_extra
  if to == expected { return 0 }
  is_member = @design.elements[from].targets[move.key] is :group(group)
    and @design.elements[to].groups.has(group)
  if is_member { other_member } else { wrong_move }
}

// An extra stop often just gets in the way of a move, which pressing the key again completes. Given
// a move from an extra stop, this returns where the moves that it interrupted were going.
fn Costs.interrupted(self, move: Move, element_of: fn(PlaceId) -> ElementId?) -> List<ElementId> {
  leading_to(@map, move)
    .filter_map(from => @design.destination(try element_of(from), move.key, none, move.recall))
}

// Returns the places from which the key of this move led to its start.
fn leading_to(map: FocusMap, move: Move) -> List<PlaceId> {
  map.places[move.from].moves_in.filter_map(id => {
    before = map.moves[id]
    if before.key == move.key and before.from != before.to { before.from } else { none }
  })
}

fn Costs.disputed_moves(self, pairing: Pairing, place: PlaceId) -> List<MoveId> {
  @moves_of[place].filter(move => @of_move(move, each => pairing.elements[each]) > 0)
}

// Returns the other places that don't fit with this one as they're paired now.
pub fn Costs.in_dispute_with(self, pairing: Pairing, place: PlaceId) -> Set<PlaceId> {
  var others = Set<PlaceId>()
  if pairing.elements[place] is some(element) {
    others.extend(pairing.rivals(@map, place, element))
  }

  for id in @disputed_moves(pairing, place) {
    others.extend([@map.moves[id].from, @map.moves[id].to])
  }

  _ = others.swap_remove(place)
  others
}

// A label or a move that fits more elements than this says little, so the rest aren't tried for it.
const candidates_per_clue = 12

// Returns other elements that this place might be, with the best supported first. Each fits one of
// its moves, or has its label.
pub fn Costs.candidates(self, pairing: Pairing, place: PlaceId) -> List<ElementId> {
  var votes = Map<ElementId, Int>()
  for id in @moves_of[place] {
    for element in @suggestions(pairing, place, @map.moves[id]).first_items(candidates_per_clue) {
      votes.increment(element)
    }
  }

  label = @map.places[place].label
  if label is some(text) {
    for holder in @design.with_label(text).first_items(candidates_per_clue) {
      votes.increment(holder)
    }
  }

  votes.retain(
    (element, _) => element != pairing.elements[place] and @design.can_show(element, label)
  )
  votes.keys().sorted_by(element => -votes[element]).first_items(candidates_per_clue)
}

// Returns the elements that would make this move fit, if the place were one of them.
fn Costs.suggestions(self, pairing: Pairing, place: PlaceId, move: Move) -> List<ElementId> {
  if move.from == move.to { return [] }
  from = pairing.elements[move.from]
  if move.to == place {
    if from is none { return @interrupted(move, each => pairing.elements[each]) }
    return [pairing.expected(@design, @map, move.press) else return []]
  }

  to = pairing.elements[move.to] else return []
  if move.from == place {
    return (@sources.get((move.key, to)) else return []).first_items(candidates_per_clue)
  }

  is_way_back = @map.places[move.from].opener == place
    and from is some(element)
    and @design.elements[element].targets[move.key] == :opener
  if is_way_back { [to] } else { [] }
}
