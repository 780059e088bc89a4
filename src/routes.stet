// Short ways to reach each place from home, by recorded moves alone. The design has no say in them,
// so a route stays good however wrong the app is.
import ./focus_map { FocusMap, MoveId, PlaceId }

// The presses to repeat, in order. Each is a position in the recordings' sightings.
pub type Route = List<Size>

// Whether the route begins where a session began, and each of its steps is a recorded press that
// was made from where the step before it ended.
pub spec fn leads_to(map: FocusMap, route: [Size], goal: PlaceId) -> Bool {
  if route.size == 0 { return map.is_start(goal) }
  (every press in route { map.is_press(press) })
    and map.is_start(map.place_of[route[0] - 1])
    and (every step in 1..route.size {
      map.place_of[route[step] - 1] == map.place_of[route[step - 1]]
    })
    and map.place_of[route[route.size - 1]] == goal
}

pub type Routes {
  map: read FocusMap,
  last_moves: SideTable<PlaceId, MoveId?>,
  pub readonly lengths: SideTable<PlaceId, Size>,
}
  claim every place, last_move in @last_moves.items {
    if last_move is some(id) {
      Int(id) < @map.moves.size and Int(@map.moves[id].to) == place
    }
  }

pub fn find(map: FocusMap) -> Routes {
  var last_moves = SideTable<PlaceId, MoveId?>.filled(map.places, none)
  var lengths = SideTable<PlaceId, Size>.filled(map.places, 0)
  var queue = Deque.of(map.starts.keys())
  while queue.pop_front() is some(from) {
    for id in map.places[from].moves_out {
      to = map.moves[id].to
      if map.starts.has(to) or last_moves[to] is not none { continue }
      last_moves[to] = id
      lengths[to] = lengths[from] + 1
      queue.push_back(to)
    }
  }

  Routes { map, last_moves, lengths }
}

pub fn Routes.to(self, goal: PlaceId) -> Route {
  claim leads_to(@map, result, goal)

  // The route is found from its end, so `place` is where the part that's known begins.
  var route = Route(), place = goal
  while not @map.starts.has(place) {
    invariant every press in route { @map.is_press(press) }
    invariant every step in 1..route.size {
      @map.place_of[route[step]] == @map.place_of[route[step - 1] - 1]
    }

    invariant if route.is_empty() {
      place == goal
    } else {
      @map.place_of[route[0]] == goal and @map.place_of[route[route.size - 1] - 1] == place
    }

    id = @last_moves[place] else panic("a session reached every place from its start")
    route.push(@map.moves[id].press)
    place = @map.moves[id].from
  }

  route.reversed()
}
