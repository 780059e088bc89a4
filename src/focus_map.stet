// The focus map that the recordings show: the places where the highlight stopped, and the moves
// between them.
import ./design { Design, ElementId, KeyId, Recall }
import ./distinctness
import ./joining
import ./presence { Presence, Span }
import ./recordings { Recordings, SessionId, StopId }
import ./visits { Visit }

pub type PlaceId = index of FocusMap.places
pub type MoveId = index of FocusMap.moves

// One element of the app, as far as the recordings can tell.
pub data Place {
  label: Text?,
  opener: PlaceId?,  // For a place in a dialog, where the dialog was opened from.
  stops: List<StopId>,
  sessions: List<SessionId>,
  presence: Presence,
  moves_out: List<MoveId> = [],
  moves_in: List<MoveId> = [],
}

// `press` is the first sighting that made this move.
pub data Move { from: PlaceId, key: KeyId, recall: Recall?, to: PlaceId, press: Size }

pub type FocusMap {
  pub readonly recordings: Recordings,
  pub readonly places: List<Place> = [],
  pub readonly moves: List<Move> = [],
  pub readonly starts: Set<PlaceId> = Set(),  // The places where sessions began.
  pub readonly place_of: List<PlaceId> = [],  // One for each sighting.

  // What each press relied on, by the names that the map was built with.
  pub readonly recalls: List<Recall?>,
}
  claim @place_of.size == @recordings.sightings.size
  claim distinctness.acts_alike(@recordings.sightings, @recalls, @place_of)
  claim every start in @starts { @is_start(start) }
  claim every move in @moves {
    @is_press(move.press)
      and @place_of[move.press - 1] == move.from
      and @place_of[move.press] == move.to
  }
  claim every at, place in @places {
    every id in place.moves_out { Int(id) < @moves.size and Int(@moves[id].from) == at }
  }
  claim every at, place in @places {
    every id in place.moves_in { Int(id) < @moves.size and Int(@moves[id].to) == at }
  }

pub spec fn FocusMap.is_press(self, at: Int) -> Bool {
  1 <= at < @recordings.sightings.size
    and at < @place_of.size
    and @recordings.sightings[at].key is not none
}

pub spec fn FocusMap.is_start(self, place: PlaceId) -> Bool {
  any at, sighting in @recordings.sightings { sighting.key is none and @place_of.get(at) == place }
}

// `believed` has the element of each sighting by an earlier pairing, and is empty if there's none.
// If that `is_certain`, sightings of different elements are never joined.
pub fn build(
  design: Design,
  take recordings: Recordings,
  believed: [ElementId?] = [],
  is_certain: Bool = false,
) -> FocusMap {
  (places, place_of) = separate_places(recordings, visits.find(design, recordings, believed))
  recalls = visits.recalls(design, recordings, believed)
  separate = FocusMap(recordings, recalls, places, place_of)
  separate.joined(joining.find_leaders(design, separate, if is_certain { believed } else { [] }))
}

fn FocusMap.new(
  take recordings: Recordings,
  take recalls: List<Recall?>,
  take places: List<Place>,
  take place_of: List<PlaceId>,
) -> FocusMap {
  require places.all(place => place.moves_out.is_empty() and place.moves_in.is_empty())

  if not distinctness.check(recordings.sightings, recalls, place_of) {
    panic("places that act differently are never joined")
  }

  var map = FocusMap { recordings, recalls, places, place_of }
  map.add_moves()
  map
}

// Makes one place of all those that have the same leader.
fn FocusMap.joined(take self, leaders: SideTable<PlaceId, PlaceId>) -> FocusMap {
  var by_leader = Map<PlaceId, PlaceId>()
  for leader in leaders.items { _ = by_leader.get_or_insert(leader, PlaceId(by_leader.size)) }

  var places = List<Place>()
  for old_id: PlaceId, old_place in @places {
    opener = old_place.opener.map(id => by_leader[leaders[id]])
    place = Place { ..old_place, opener, moves_out: [], moves_in: [] }
    at = Int(by_leader[leaders[old_id]])
    if at == places.size { places.push(place) } else { places[at].absorb(place) }
  }

  place_of = @place_of.map(id => by_leader[leaders[id]])
  FocusMap(take @recordings, take @recalls, places, place_of)
}

fn Place.absorb(edit self, later: Place) {
  @label = @label else later.label
  @opener = @opener else later.opener
  @presence.add(later.presence)
  for stop in later.stops {
    if @stops.last() != stop { @stops.push(stop) }
  }

  for session in later.sessions {
    if @sessions.last() != session { @sessions.push(session) }
  }
}

// Makes a place of each stop, and says which place each sighting is of. An app may reuse a dialog
// with its numbers for many tiles, so that gets places for each opener, each with its own way back.
fn separate_places(recordings: Recordings, visit_of: [Visit]) -> (List<Place>, List<PlaceId>) {
  var ids = Map<(StopId, PlaceId?), PlaceId>()
  var places = List<Place>(), place_of = List<PlaceId>()
  for at, sighting in recordings.sightings {
    (stop, visit) = (recordings.stops[sighting.stop], visit_of[at])
    opener = visit.opener.map(opened_at => place_of[opened_at])
    id = ids.get((sighting.stop, opener)) else PlaceId(places.size)
    if Int(id) == places.size {
      ids[(sighting.stop, opener)] = id
      places.push(Place {
        label: stop.label,
        opener,
        stops: [sighting.stop],
        sessions: [stop.session],
        presence: Presence(Span { number: stop.number, first: visit.first, last: visit.last }),
      })
    }

    places[Int(id)].presence.extend_to(visit.last)
    place_of.push(id)
  }

  (places, place_of)
}

fn FocusMap.add_moves(edit self) {
  var known = Set<(PlaceId, KeyId, Recall?, PlaceId)>()
  for press, sighting in @recordings.sightings {
    to = @place_of[press]
    key = sighting.key else {
      @starts.add(to)
      continue
    }

    (from, recall) = (@place_of[press - 1], @recalls[press])
    if not known.add((from, key, recall, to)) { continue }
    @places[from].moves_out.push(MoveId(@moves.size))
    @places[to].moves_in.push(MoveId(@moves.size))
    @moves.push(Move { from, key, recall, to, press })
  }
}
