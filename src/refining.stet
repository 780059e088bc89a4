// Improves a pairing by looking for simpler explanations.
//
// Spreading believes the design for as long as it can, so one skipped tile shifts the names of all
// the tiles after it. Renaming any one of those makes things worse, and only renaming them all
// helps. So this tries chains of renamings, in the manner of Kernighan and Lin, and keeps the start
// of a chain up to where the cost was lowest.
import ./costs { Costs }
import ./design { Design, ElementId }
import ./focus_map { FocusMap, PlaceId }
import ./pairing { Pairing }

const chains_per_place = 3
const patience = 24  // How many renamings a chain may make without reaching a new lowest cost.

// No chain is begun once this many moves have been weighed. Where numbers are reused, each place
// has moves to most of the others, and the chains could go on for many minutes.
const base_effort = 50_000_000
const effort_per_move = 2000

data Renaming { place: PlaceId, element: ElementId?, change: Int }  // `change` is to the cost.

type Search {
  design: read Design,
  map: read FocusMap,
  costs: Costs,
  pairing: Pairing,
  effort: Int = 0,
}

pub fn refine(design: Design, map: FocusMap, take pairing: Pairing) -> Pairing {
  var search = Search { design, map, costs: Costs(design, map), pairing }

  // Each round but the last lowers the cost, so this ends.
  var has_improved = true
  while has_improved {
    has_improved = false
    for place: PlaceId, _ in map.places {
      if search.improve_from(place) { has_improved = true }
    }
  }

  search.drop_rivals()
  take search.pairing
}

// Changes only what has to change, so that no element is in two places at once.
pub fn without_rivals(design: Design, map: FocusMap, take pairing: Pairing) -> Pairing {
  var search = Search { design, map, costs: Costs(design, map), pairing }
  search.drop_rivals()
  take search.pairing
}

// Home is certain, and so is a label that only one element has, however many of its moves are
// wrong.
fn Search.is_settled(self, place: PlaceId) -> Bool {
  if @map.starts.has(place) { return true }
  label = @map.places[place].label else return false
  @pairing.elements[place] is not none and @design.only_with_label(label) is not none
}

fn Search.improve_from(edit self, place: PlaceId) -> Bool {
  if @effort >= base_effort + effort_per_move * @map.moves.size { return false }
  if @is_settled(place) { return false }
  if @pairing.elements[place] is not none and @costs.in_dispute_with(@pairing, place).is_empty() {
    return false
  }

  for renaming in @renamings(place).first_items(chains_per_place) {
    if @try_chain(renaming) { return true }
  }

  if @renaming(place, none).change >= 0 { return false }
  @pairing.assign(@map, place, none)
  true
}

fn Search.renaming(self, place: PlaceId, element: ElementId?) -> Renaming {
  now = @costs.of_place(@pairing, place, @pairing.elements[place])
  Renaming { place, element, change: @costs.of_place(@pairing, place, element) - now }
}

// Returns the renamings of this place to another element, with the best first.
fn Search.renamings(edit self, place: PlaceId) -> List<Renaming> {
  candidates = @costs.candidates(@pairing, place)
  @effort += (candidates.size + 1) * @costs.work_for(place)
  candidates.map(element => @renaming(place, element)).sorted_by(each => each.change)
}

// Makes a renaming, and then keeps making the best one that's next to those before. Returns whether
// it lowered the cost. If it didn't, the pairing is as it was.
fn Search.try_chain(edit self, first: Renaming) -> Bool {
  var earlier = Map<PlaceId, ElementId?>()  // What each renamed place was, in the chain's order.
  var frontier = Map.of_pairs([(first.place, first)])
  var total = 0, lowest = 0, best_length = 0
  var best_ending: PlaceId? = none
  while earlier.size - best_length < patience {
    chosen = frontier.values().min_by(each => each.change) else break
    _ = frontier.swap_remove(chosen.place)
    total += @renaming(chosen.place, chosen.element).change  // The frontier's may be out of date.
    earlier[chosen.place] = @pairing.elements[chosen.place]
    @pairing.assign(@map, chosen.place, chosen.element)
    if total < lowest {
      (lowest, best_length, best_ending) = (total, earlier.size, none)
    }

    for next in @costs.in_dispute_with(@pairing, chosen.place) {
      if earlier.has(next) or @is_settled(next) { continue }
      if @renamings(next).first() is some(renaming) { frontier[next] = renaming }

      // An extra stop leads nowhere in the design, so it's only tried as the chain's end.
      ended = total + @renaming(next, none).change
      if ended < lowest {
        (lowest, best_length, best_ending) = (ended, earlier.size, next)
      }
    }
  }

  for entry in earlier.entry_list()[best_length..] { @pairing.assign(@map, entry.key, entry.value) }
  if best_ending is some(place) { @pairing.assign(@map, place, none) }
  lowest < 0
}

// The search may pass through pairings that give one element to two places that existed together,
// but the result mustn't. The place that's cheaper to lose becomes an extra stop.
fn Search.drop_rivals(edit self) {
  for place: PlaceId, _ in @map.places {
    while @pairing.elements[place] is some(element)
        and @pairing.rivals(@map, place, element).first() is some(rival) {
      @drop_one_of(place, rival)
    }
  }

  // These aren't rivals if they seem to have different openers.
  for move in @map.moves {
    element = @pairing.elements[move.from] else continue
    if @pairing.elements[move.to] == element
        and @map.recordings.changes_number(move.press)
        and move.from != move.to {
      @drop_one_of(move.from, move.to)
    }
  }
}

fn Search.drop_one_of(edit self, first: PlaceId, second: PlaceId) {
  drops_first = @map.starts.has(second)
    or (not @map.starts.has(first)
      and @renaming(first, none).change < @renaming(second, none).change)
  @pairing.assign(@map, if drops_first { first } else { second }, none)
}
