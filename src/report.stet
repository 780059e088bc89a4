// What was found, in the names that the design and the recordings use.
import json { Json }
import ./design { Design, ElementId }
import ./findings { Fault, Trial }
import ./focus_map { FocusMap, PlaceId }
import ./matching { Doubt, Match }
import ./pairing { Pairing }
import ./routes { Route, Routes }
import ./steadiness { Steadiness }

pub data Report {
  elements: List<Element>,
  wrong_moves: List<FaultyMove>,
  extra_stops: List<FaultyMove>,
  untested: List<Untested>,
  designed_moves: Int,
  doubt: Text?,  // Why the rest may be wrong. The JSON leaves this out if there's no reason.
}

pub Report is Json
pub Element is Json { writes_null = true }
pub FaultyMove is Json { writes_null = true }
pub Untested is Json { writes_null = true }

// An element that was recorded. An extra stop has no name.
pub data Element {
  name: Text?,
  label: Text?,
  opened_from: Text?,  // A dialog is listed for each element that opened it.
  numbers: List<Number>,
}

pub data Number { number: Text, first_seen: Text }

pub data FaultyMove {
  from: Element,
  key: Text,
  expected: Text?,
  to: Element,
  keys: List<Text>,  // From home, up to and including `key`.
  seen: List<Text>,  // Where each press that showed it was recorded, with the one for `keys` first.
  replay: Replay?,
}

// If one of a fault's keys has also led elsewhere, what happens may depend on the keys before it.
// The surest way to see the fault is then to repeat its session from the start.
pub data Replay { from: Text, presses: Int }

pub data Untested {
  element: Text,
  keys: List<Text>,
  reached_by: List<Text>?,  // This is none if no session reached the element.
}

pub fn Report.has_faults(self) -> Bool {
  not @wrong_moves.is_empty() or not @extra_stops.is_empty()
}

type Sources {
  design: read Design,
  map: read FocusMap,
  pairing: read Pairing,
  steadiness: read Steadiness,
  routes: read Routes,
}

pub fn make(design: Design, matched: Match) -> Report {
  (map, pairing) = (matched.map, matched.pairing)
  steady = steadiness.find(design, map, pairing)
  var ways = routes.find(map, (from, key) => steady.is_steady(from, key))
  if not matched.allows_shortcuts { ways.avoid_shortcuts(design) }
  sources = Sources { design, map, pairing, steadiness: steady, routes: ways }
  var wrong_moves = List<FaultyMove>(), extra_stops = List<FaultyMove>()
  for fault in findings.faults(design, pairing, ways) {
    match fault.problem {
      :wrong_move(_, _) => wrong_moves.push(sources.faulty_move(fault))
      :extra_stop(_, _) | :further_stop(_) => extra_stops.push(sources.faulty_move(fault))
    }
  }

  Report {
    elements: sources.elements(),
    wrong_moves,
    extra_stops,
    untested: sources.untested(findings.untested(design, map, pairing)),
    designed_moves: design.elements.size * design.keys.size,
    doubt: matched.doubt.map(doubt => sources.describe(doubt)),
  }
}

fn Sources.describe(self, doubt: Doubt) -> Text {
  match doubt {
    :ambiguous(at) => "{@map.recordings.source_of(at)} fits either a wrong move, or a correct app that reuses a number or a label; record more presses after it to tell which"
    :unexplained => "no explanation was found that fits every line, so names may be wrong, and one bug may show as many faults"
  }
}

fn Sources.name(self, element: ElementId?) -> Text? { @design.elements[try element].name }

fn Sources.keys(self, route: Route) -> List<Text> {
  route.map(press => @design.keys[@map.recordings.key_of(press)])
}

// Lists each place by itself, in the design's order and then the extra stops.
fn Sources.elements(self) -> List<Element> {
  var places = List.filled_by(@map.places.size, index => PlaceId(index))
  places.sort_by_int(
    place => @pairing.elements[place].map(id => Int(id)) else @design.elements.size
  )
  places.map(place => {
    stops = @map.places[place].stops
    @element(place, stops.map(stop => @number_at(@map.recordings.stops[stop].first_sighting)))
  })
}

fn Sources.element(self, place: PlaceId, take numbers: List<Number>) -> Element {
  opener = @map.places[place].opener
  Element {
    name: @name(@pairing.elements[place]),
    label: @map.places[place].label,
    opened_from: if opener is some(id) { @name(@pairing.elements[id]) } else { none },
    numbers,
  }
}

fn Sources.number_at(self, sighting: Size) -> Number {
  stop = @map.recordings.stop_at(sighting)
  Number { number: stop.number, first_seen: @map.recordings.source_of(stop.first_sighting) }
}

// Describes an element by the one number that it had at this sighting.
fn Sources.element_at(self, sighting: Size) -> Element {
  @element(@map.place_of[sighting], [@number_at(sighting)])
}

fn Sources.faulty_move(self, fault: Fault) -> FaultyMove {
  key = @map.recordings.key_of(fault.example)
  others = fault.presses.filter(press => press != fault.example)
  var to = @element_at(fault.example)
  if fault.problem is :extra_stop(_, label) { to.label = label }
  FaultyMove {
    from: @element_at(fault.example - 1),
    key: @design.keys[key],
    expected: @name(@pairing.expected(@design, @map, @map.place_of[fault.example - 1], key)),
    to,
    keys: @keys(fault.route),
    seen: [@map.recordings.source_of(fault.example)]
      + others.map(press => @map.recordings.source_of(press)),
    replay: @replay(fault),
  }
}

fn Sources.replay(self, fault: Fault) -> Replay? {
  recordings = @map.recordings
  is_steady = fault.route.all(
    press => @steadiness.is_steady(@map.place_of[press - 1], recordings.key_of(press))
  )
  if is_steady { return none }

  start = recordings.sessions[recordings.stop_at(fault.example).session].start
  Replay { from: recordings.source_of(start), presses: fault.example - start }
}

fn Sources.untested(self, trials: [Trial]) -> List<Untested> {
  var nearest = Map<ElementId, Size>()
  for at, place in @map.place_of {
    element = @pairing.elements[place] else continue
    edit best = nearest.get_or_insert(element, at)
    if @routes.effort_to(at) < @routes.effort_to(best) { best = at }
  }

  trials.chunks_by(trial => trial.from).map(group => Untested {
    element: @design.elements[group[0].from].name,
    keys: group.map(trial => @design.keys[trial.key]),
    reached_by: nearest.get(group[0].from).map(at => @keys(@routes.to(at))),
  })
}
