// Builds the recorded map and pairs it with the design. Each job needs the other's answer, since
// it takes a pairing to see where a screen was rebuilt or a dialog opened. So both are done twice.
// If that finds faults, a simpler explanation is then looked for in the recordings themselves.
import ./blame { Blame }
import ./coincidences
import ./design { Design, ElementId, home }
import ./explaining
import ./focus_map { FocusMap }
import ./pairing { Pairing }
import ./recordings { Recordings }
import ./refining
import ./spreading
import ./steadiness
import ./tracing { Spot, Trace }

pub data Match { map: FocusMap, pairing: Pairing, doubt: Doubt? = none }

// A reason not to trust the pairing, which the report has to give.
pub type Doubt =
  | ambiguous(sighting: Size)  // This may be a wrong move or a coincidence.
  | unexplained                // No app was found that could have made the recordings.

pub fn find(design: Design, take recordings: Recordings) -> Match {
  simplest = find_simplest(design, recordings)
  blamed = blame.of(design, simplest.map, simplest.pairing)
  if blamed.faults == 0 { return simplest }
  as_designed = follow_design(design, simplest.map.recordings) else return simplest
  settle(design, as_designed, simplest, blamed)
}

// Returns none if no app that follows the design could have made the recordings.
fn follow_design(design: Design, recordings: Recordings) -> Match? {
  for habits in tracing.all_habits {
    var trace = Trace(design, recordings, habits)
    trace.follow(Map())
    if trace.is_complete() { return adopt(design, recordings, trace.spots()) }
  }

  none
}

// A dialog that returns to the wrong tile can leave the very recording that a correct app would, if
// that gave the tile's number to another. So can a wrong move to the Search button, if a film is
// called "Search". The design is believed unless the faults are wrong moves that happened every
// time, and are no more than the coincidences that they do away with.
fn settle(design: Design, take as_designed: Match, take faulty: Match, blamed: Blame) -> Match {
  needed = coincidences.find(design, as_designed.map, as_designed.pairing)
  remaining = coincidences.find(design, faulty.map, faulty.pairing)
  if blamed.extra_stops > 0 or blamed.faults + remaining.size > needed.size { return as_designed }

  is_steady = steadiness.find(design, faulty.map, faulty.pairing).is_all_steady()
  var chosen = if is_steady { faulty } else { as_designed }
  chosen.doubt = :ambiguous(needed[0])
  chosen
}

// Makes the map and the pairing in which each sighting is of its spot.
fn adopt(design: Design, recordings: Recordings, spots: [Spot]) -> Match {
  elements = spots.map(spot => spot.element())
  map = focus_map.build(design, recordings.separated(spots), elements, is_certain: true)
  pairing = carry_over(design, map, elements, may_borrow: true)
  Match { map, pairing: refining.without_rivals(design, map, pairing) }
}

fn find_simplest(design: Design, take recordings: Recordings) -> Match {
  refined = refine_twice(design, recordings)
  to_beat = blame.of(design, refined.map, refined.pairing)

  // Nothing is simpler than one wrong move that accounts for everything.
  if to_beat <= (Blame { faults: 1 }) { return refined }

  elements = explaining.explain(design, refined.map.recordings, to_beat.faults) else {
    is_explained = to_beat.extra_stops == 0 and not to_beat.is_doubtful
    return if is_explained { refined } else { Match { ..refined, doubt: :unexplained } }
  }

  map = focus_map.build(design, refined.map.recordings, elements, is_certain: true)
  pairing = refining.without_rivals(design, map, carry_over(design, map, elements))
  if blame.of(design, map, pairing) < to_beat { Match { map, pairing } } else { refined }
}

fn refine_twice(design: Design, take recordings: Recordings) -> Match {
  draft = focus_map.build(design, recordings)
  drafted = refining.refine(design, draft, spreading.spread(design, draft))
  elements = draft.place_of.map(place => drafted.elements[place])

  map = focus_map.build(design, draft.recordings, elements)
  pairing = refining.refine(design, map, carry_over(design, map, elements))
  Match { map, pairing }
}

// Gives each place the element that its first sighting had, if that still fits.
fn carry_over(
  design: Design,
  map: FocusMap,
  elements: [ElementId?],
  may_borrow: Bool = false,
) -> Pairing {
  var pairing = Pairing(map)
  for start in map.starts { pairing.assign(map, start, home) }
  for at, place in map.place_of {
    element = elements[at] else continue
    if pairing.elements[place] is none
        and design.can_show(element, map.places[place].label, may_borrow) {
      pairing.assign(map, place, element)
    }
  }

  pairing
}
