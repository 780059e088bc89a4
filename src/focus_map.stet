// The focus map that the recordings show: the places where the highlight stopped, and the moves
// between them.
import ./design { Design, KeyId }
import ./presence { Presence, Span }
import ./recordings { Recordings, SessionId, StopId }
import ./visits

pub type PlaceId = index of FocusMap.places
pub type MoveId = index of FocusMap.moves

// One element of the app, as far as the recordings can tell.
pub data Place {
  label: Text?,
  stops: List<StopId>,
  sessions: List<SessionId>,
  presence: Presence,
  moves_out: List<MoveId> = [],
  moves_in: List<MoveId> = [],
}

// `press` is the first sighting that made this move.
pub data Move { from: PlaceId, key: KeyId, to: PlaceId, press: Size }

pub type FocusMap {
  pub readonly recordings: Recordings,
  pub readonly places: List<Place> = [],
  pub readonly moves: List<Move> = [],
  pub readonly starts: Set<PlaceId> = Set(),  // The places where sessions began.
  pub readonly place_of: List<PlaceId> = [],  // One for each sighting.
}
  claim every start in @starts { @is_start(start) }
  claim every move in @moves {
    @is_press(move.press)
      and @place_of[move.press - 1] == move.from
      and @place_of[move.press] == move.to
  }

pub spec fn FocusMap.is_press(self, at: Int) -> Bool {
  1 <= at < @recordings.sightings.size
    and at < @place_of.size
    and @recordings.sightings[at].key is not none
}

pub spec fn FocusMap.is_start(self, place: PlaceId) -> Bool {
  any at, sighting in @recordings.sightings { sighting.key is none and @place_of.get(at) == place }
}

pub fn build(design: Design, take recordings: Recordings) -> FocusMap {
  visit_of = visits.find(design, recordings)
  var places = List<Place>()
  var last_seen = SideTable<StopId, Size>.filled(recordings.stops, 0)
  for at, sighting in recordings.sightings { last_seen[sighting.stop] = at }

  for id: StopId, stop in recordings.stops {
    (first, last) = (visit_of[stop.first_sighting].first, visit_of[last_seen[id]].last)
    places.push(Place {
      label: stop.label,
      stops: [id],
      sessions: [stop.session],
      presence: Presence(Span { number: stop.number, first, last }),
    })
  }

  place_of = recordings.sightings.map(sighting => PlaceId(Int(sighting.stop)))
  var map = FocusMap { recordings, places, place_of }
  map.add_moves()
  map
}

fn FocusMap.add_moves(edit self) {
  var known = Set<(PlaceId, KeyId, PlaceId)>()
  for press, sighting in @recordings.sightings {
    to = @place_of[press]
    key = sighting.key else {
      @starts.add(to)
      continue
    }

    from = @place_of[press - 1]
    if known.has((from, key, to)) { continue }
    known.add((from, key, to))
    @places[from].moves_out.push(MoveId(@moves.size))
    @places[to].moves_in.push(MoveId(@moves.size))
    @moves.push(Move { from, key, to, press })
  }
}
