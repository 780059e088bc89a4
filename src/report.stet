// What was found, in the names that the design and the recordings use.
part truthfulness

import json { Json }
import ./design { Design, ElementId, GroupId, KeyId }
import ./findings { Fault, Trial }
import ./focus_map { FocusMap, PlaceId }
import ./matching { Doubt, Match }
import ./memory
import ./pairing { Pairing }
import ./routes { Route, Routes }
import ./steadiness { Steadiness }

pub data Report {
  elements: List<Element>,
  wrong_moves: List<FaultyMove>,
  extra_stops: List<FaultyMove>,
  untested: List<Untested>,
  // Names of groups. The JSON leaves this out if the design has none.
  untested_memory: List<Text>?,
  designed_moves: Int,
  doubt: Text?,  // Why the rest may be wrong. The JSON leaves this out if there's no reason.
}

pub Report is Json
pub Element is Json { writes_null = true }
pub FaultyMove is Json { writes_null = true }
pub Untested is Json { writes_null = true }

// An element that was recorded. An extra stop has no name.
pub data Element {
  name: Text?,
  label: Text?,
  opened_from: Text?,  // A dialog is listed for each element that opened it.
  numbers: List<Number>,
}

pub data Number { number: Text, first_seen: Text }

pub data FaultyMove {
  from: Element,
  key: Text,
  expected: Text?,
  to: Element,
  keys: List<Text>,  // From home, up to and including `key`.
  seen: List<Text>,  // Where each press that showed it was recorded, with the one for `keys` first.
  replay: Replay?,
}

// If one of a fault's keys has also led elsewhere, what happens may depend on the keys before it.
// The surest way to see the fault is then to repeat its session from the start.
pub data Replay { from: Text, presses: Int }

pub data Untested {
  element: Text,
  keys: List<Text>,
  reached_by: List<Text>?,  // This is none if no session reached the element.
}

pub fn Report.has_faults(self) -> Bool {
  not @wrong_moves.is_empty() or not @extra_stops.is_empty()
}

type Sources {
  design: read Design,
  map: read FocusMap,
  pairing: read Pairing,
  steadiness: read Steadiness,
  routes: read Routes,
}
  claim identical(@routes.map, @map)

pub fn make(design: Design, matched: Match) -> Report {
  // Each entry is a fault that was recorded, and its keys are recorded moves from home through it.
  claim every entry in result.wrong_moves {
    is_true(design, matched.map, matched.pairing, entry, true)
  }

  claim every entry in result.extra_stops {
    is_true(design, matched.map, matched.pairing, entry, false)
  }

  // Each press that goes against the design has its line in some entry.
  claim every press in 0..matched.map.recordings.sightings.size {
    if findings.goes_against(design, matched.map, matched.pairing, press) {
      (any entry in result.wrong_moves { entry.seen.has(matched.map.recordings.source_of(press)) })
        or any entry in result.extra_stops {
          entry.seen.has(matched.map.recordings.source_of(press))
        }
    }
  }

  // No key that's listed as untested was tried, and each that wasn't tried is listed.
  claim every entry in result.untested {
    any from: ElementId {
      is_untested(design, matched.map, matched.pairing, entry, from)
    }
  }

  claim every trial: Trial {
    if Int(trial.from) < design.elements.size
        and Int(trial.key) < design.keys.size
        and not was_tried(matched.map, matched.pairing, trial) {
      any entry in result.untested { lists(design, entry, trial) }
    }
  }

  // Likewise, the groups that are listed are just those whose memory was never tried.
  claim lists_untried_groups(design, matched.map, matched.pairing, result.untested_memory)

  // An ignored key is never listed as untested, or counted among the moves.
  claim every entry in result.untested {
    every key in entry.keys { not design.ignored_keys.has(key) }
  }

  claim result.designed_moves
    == design.elements.size * design.keys.count(key => not design.ignored_keys.has(key))

  (map, pairing) = (matched.map, matched.pairing)
  steady = steadiness.find(design, map, pairing, matched.fickle_groups)
  var ways = routes.find(design, map, pairing, press => steady.is_steady(map, press))
  if not matched.allows_shortcuts { ways.avoid_shortcuts() }
  sources = Sources { design, map, pairing, steadiness: steady, routes: ways }
  (wrong_moves, extra_stops) = sources.faulty_moves()
  Report {
    elements: sources.elements(),
    wrong_moves,
    extra_stops,
    untested: sources.untested(),
    untested_memory: sources.untested_memory(),
    designed_moves: design.elements.size * design.keys.size,
    doubt: matched.doubt.map(doubt => sources.describe(doubt)),
  }
}

// Returns the wrong moves and the extra stops.
fn Sources.faulty_moves(self) -> (List<FaultyMove>, List<FaultyMove>) {
  claim every entry in result.0 { is_true(@design, @map, @pairing, entry, true) }
  claim every entry in result.1 { is_true(@design, @map, @pairing, entry, false) }
  claim every press in 0..@map.recordings.sightings.size {
    if findings.goes_against(@design, @map, @pairing, press) {
      (any entry in result.0 { entry.seen.has(@map.recordings.source_of(press)) })
        or any entry in result.1 { entry.seen.has(@map.recordings.source_of(press)) }
    }
  }

  var wrong_moves = List<FaultyMove>(), extra_stops = List<FaultyMove>()
  faults = findings.faults(@design, @pairing, @routes)
  for at, fault in faults {
    invariant every entry in wrong_moves { is_true(@design, @map, @pairing, entry, true) }

    // The prover can find this one, but it's kept to show that both lists are treated alike.
    invariant every entry in extra_stops { is_true(@design, @map, @pairing, entry, false) }
    invariant every done in faults[..at] {
      every press in done.presses {
        (any entry in wrong_moves { entry.seen.has(@map.recordings.source_of(press)) })
          or any entry in extra_stops { entry.seen.has(@map.recordings.source_of(press)) }
      }
    }

    match fault.problem {
      :wrong_move(_, _) => wrong_moves.push(@faulty_move(fault))
      :extra_stop(_, _) | :further_stop(_) => extra_stops.push(@faulty_move(fault))
    }
  }

  (wrong_moves, extra_stops)
}

fn Sources.describe(self, doubt: Doubt) -> Text {
  match doubt {
    :ambiguous(at) => "{@map.recordings.source_of(at)} fits either a wrong move, or a correct app that reuses a number or a label; record more presses after it to tell which"
    :unexplained => "no explanation was found that fits every line, so names may be wrong, and one bug may show as many faults"
  }
}

fn Sources.name(self, element: ElementId?) -> Text? { @design.elements[try element].name }

fn Sources.keys(self, route: Route) -> List<Text> {
  claim spells(@design, @map, result, route) and memory.is_set_up(@design, @map, @pairing, route)

  if not memory.is_set_up(@design, @map, @pairing, route) {
    panic("a route sets up the memory that it relies on")
  }

  route.map(press => @design.keys[@map.recordings.key_of(press)])
}

// Lists each place by itself, in the design's order and then the extra stops.
fn Sources.elements(self) -> List<Element> {
  var places = List.filled_by(@map.places.size, index => PlaceId(index))
  places.sort_by_int(
    place => @pairing.elements[place].map(id => Int(id)) else @design.elements.size
  )
  places.map(place => {
    stops = @map.places[place].stops
    @element(place, stops.map(stop => @number_at(@map.recordings.stops[stop].first_sighting)))
  })
}

fn Sources.element(self, place: PlaceId, take numbers: List<Number>) -> Element {
  opener = @map.places[place].opener
  Element {
    name: @name(@pairing.elements[place]),
    label: @map.places[place].label,
    opened_from: if opener is some(id) { @name(@pairing.elements[id]) } else { none },
    numbers,
  }
}

fn Sources.number_at(self, sighting: Size) -> Number {
  stop = @map.recordings.stop_at(sighting)
  Number { number: stop.number, first_seen: @map.recordings.source_of(stop.first_sighting) }
}

// Describes an element by the one number that it had at this sighting.
fn Sources.element_at(self, sighting: Size) -> Element {
  @element(@map.place_of[sighting], [@number_at(sighting)])
}

fn Sources.faulty_move(self, fault: Fault) -> FaultyMove {
  proved require findings.is_sound(@design, @map, @pairing, fault)
  claim is_true(@design, @map, @pairing, result, fault.problem is :wrong_move(_, _))
  claim every press in fault.presses { result.seen.has(@map.recordings.source_of(press)) }

  key = @map.recordings.key_of(fault.example)
  others = fault.presses.filter(press => press != fault.example)
  var to = @element_at(fault.example)
  if fault.problem is :extra_stop(_, label) { to.label = label }
  FaultyMove {
    from: @element_at(fault.example - 1),
    key: @design.keys[key],
    expected: @name(@pairing.expected(@design, @map, fault.example)),
    to,
    keys: @keys(fault.route),
    seen: [@map.recordings.source_of(fault.example)]
      + others.map(press => @map.recordings.source_of(press)),
    replay: @replay(fault),
  }
}

fn Sources.replay(self, fault: Fault) -> Replay? {
  recordings = @map.recordings
  if fault.route.all(press => @steadiness.is_steady(@map, press)) { return none }

  start = recordings.sessions[recordings.stop_at(fault.example).session].start
  Replay { from: recordings.source_of(start), presses: fault.example - start }
}

fn Sources.untested(self) -> List<Untested> {
  claim every entry in result {
    any from: ElementId { is_untested(@design, @map, @pairing, entry, from) }
  }

  claim every trial: Trial {
    if Int(trial.from) < @design.elements.size
        and Int(trial.key) < @design.keys.size
        and not was_tried(@map, @pairing, trial) {
      any entry in result { lists(@design, entry, trial) }
    }
  }

  trials = Set.of(findings.untested(@design, @map, @pairing))
  nearest = @nearest_sightings()
  var entries = List<Untested>()
  for from: ElementId, element in @design.elements {
    // The prover can find this one, but it's kept to show why no key is left out.
    invariant every trial: Trial {
      if Int(trial.from) < Int(from) and trials.has(trial) {
        any entry in entries { lists(@design, entry, trial) }
      }
    }

    invariant every entry in entries {
      any of: ElementId { is_untested(@design, @map, @pairing, entry, of) }
    }

    keys = @keys_among(trials, from)
    if keys.is_empty() { continue }
    entries.push(Untested { element: element.name, keys, reached_by: @keys_to(from, nearest) })
  }

  entries
}

fn Sources.untested_memory(self) -> List<Text>? {
  claim lists_untried_groups(@design, @map, @pairing, result)

  if @design.groups.is_empty() { return none }
  findings.untested_memory(@design, @map, @pairing).map(group => @design.groups[group].name)
}

fn Sources.keys_among(self, trials: Set<Trial>, from: ElementId) -> List<Text> {
  claim every name in result {
    any key: KeyId {
      @design.keys.get(Int(key)) == name and trials.has(Trial { from, key })
    }
  }

  claim every key: KeyId {
    if @design.keys.get(Int(key)) is some(name) and trials.has(Trial { from, key }) {
      result.has(name)
    }
  }

  var keys = List<Text>()
  for key: KeyId, name in @design.keys {
    if trials.has(Trial { from, key }) { keys.push(name) }
  }

  keys
}

fn Sources.keys_to(self, element: ElementId, nearest: Map<ElementId, Size>) -> List<Text>? {
  proved require every id, at in nearest { findings.element_at(@map, @pairing, at) == id }
  claim if result is some(keys) { reaches(@design, @map, @pairing, keys, element) }

  @keys(@routes.to(try nearest.get(element)))
}

// Returns the sighting of each element that's easiest to reach.
fn Sources.nearest_sightings(self) -> Map<ElementId, Size> {
  claim every element, at in result { findings.element_at(@map, @pairing, at) == element }

  var nearest = Map<ElementId, Size>()
  for at, place in @map.place_of {
    element = @pairing.elements[place] else continue
    edit best = nearest.get_or_insert(element, at)
    if @routes.effort_to(at) < @routes.effort_to(best) { best = at }
  }

  nearest
}
