// A title is a label on an element that has none in the design. It counts for just one thing: which
// element a way back landed on. That's a move that's designed as `opener`, or one to a group, whose
// expected member then stands for the opener.
import ./design { Design, ElementId, ScreenId }
import ./findings { Trial }
import ./focus_map { FocusMap }
import ./pairing { Pairing }
import ./recordings { Recordings, SessionId, StopId }

// An element's title changed at this sighting, from the label of `previous`.
data Change { at: Size, element: ElementId, previous: StopId? }

// Each element's latest title, as of the sightings that have been noted.
pub type Titles {
  design: read Design,
  recordings: read Recordings,
  latest: Map<ElementId, StopId> = Map(),
  holders: Map<(SessionId, ScreenId, Text?), Set<ElementId>> = Map(),
  changes: List<Change> = [],
}

pub fn Titles.new(design: Design, recordings: Recordings) -> Titles {
  Titles { design, recordings }
}

// Notes that the element showed this sighting's label.
pub fn Titles.note(edit self, at: Size, element: ElementId) {
  stop = @recordings.sightings[at].stop
  previous = @latest.get(element)
  if @design.elements[element].label is not none or previous == stop { return }
  @changes.push(Change { at, element, previous })
  @set(element, stop)
}

// Forgets all but the first `reach` sightings.
pub fn Titles.rewind(edit self, reach: Size) {
  while @changes.last() is some(change) and change.at >= reach {
    @set(change.element, change.previous)
    _ = @changes.pop()
  }
}

fn Titles.set(edit self, element: ElementId, stop: StopId?) {
  if @latest.swap_remove(element) is some(previous) {
    _ = @holders[@key_for(element, previous)].swap_remove(element)
  }

  next = stop else return
  @latest[element] = next
  @holders.get_or_insert(@key_for(element, next), Set()).add(element)
}

fn Titles.key_for(self, element: ElementId, id: StopId) -> (SessionId, ScreenId, Text?) {
  stop = @recordings.stops[id]
  (stop.session, @design.elements[element].screen, stop.label)
}

// Returns the element that this sighting's label points to, given that it should be of the opener.
// That's none if the opener has no title in this session, or if the label isn't that title and
// isn't that of just one other element of its screen.
pub fn Titles.landing(self, at: Size, opener: ElementId) -> ElementId? {
  own = @recordings.stops[try @latest.get(opener)]
  if own.session != @recordings.stop_at(at).session { return none }
  holders = try @holders.get(@key_for(opener, @recordings.sightings[at].stop))
  if holders.has(opener) { opener } else if holders.size == 1 { holders.keys()[0] } else { none }
}

// A press of a way back, whose title points to an element.
pub data WayBack {
  press: Size,
  trial: Trial,
  opener: ElementId,
  by_title: ElementId,
  reached: ElementId?,  // By the pairing.
}

// Whether the title says that the move went wrong.
pub fn WayBack.is_suspect(self) -> Bool { @by_title != @opener }

pub fn ways_back(design: Design, map: FocusMap, pairing: Pairing) -> List<WayBack> {
  var titles = Titles(design, map.recordings), found = List<WayBack>()
  for press, sighting in map.recordings.sightings {
    if map.recordings.stop_at(press).label is none { continue }
    reached = pairing.elements[map.place_of[press]]
    if sighting.key is some(key)
        and pairing.elements[map.place_of[press - 1]] is some(from)
        and design.elements[from].targets[key].is_way_back()
        and pairing.expected(design, map, press) is some(opener)
        and titles.landing(press, opener) is some(by_title) {
      found.push(WayBack { press, trial: Trial { from, key }, opener, by_title, reached })
    }

    if reached is some(element) { titles.note(press, element) }
  }

  found
}
