// Short ways to reach each place from home, by recorded moves alone.
import ./design { Design, home }
import ./focus_map { FocusMap, MoveId, PlaceId }

// The presses to repeat, in order. Each is a position in the recordings' sightings.
pub type Route = List<Size>

// Whether the route begins where a session began, and each of its steps is a recorded press that
// was made from where the step before it ended.
pub spec fn leads_to(map: FocusMap, route: [Size], goal: PlaceId) -> Bool {
  if route.size == 0 { return map.is_start(goal) }
  (every press in route { map.is_press(press) })
    and map.is_start(map.place_of[route[0] - 1])
    and (every step in 1..route.size {
      map.place_of[route[step] - 1] == map.place_of[route[step - 1]]
    })
    and map.place_of[route[route.size - 1]] == goal
}

// A route that can be relied on is better than one that's shorter.
pub data Effort { unsteady_moves: Int = 0, keys: Int = 0 }

pub Effort is Ordered

pub type Routes {
  pub readonly map: read FocusMap,
  last_moves: SideTable<PlaceId, MoveId?>,
  efforts: SideTable<PlaceId, Effort>,

  // If shortcuts aren't allowed, how many presses each sighting is from one that's surely of home.
  presses_from_home: List<Size> = [],
}
  claim every place, last_move in @last_moves.items {
    if last_move is some(id) {
      Int(id) < @map.moves.size and Int(@map.moves[id].to) == place
    }
  }
  claim every at, presses in @presses_from_home { follows_home(@map, at, presses) }

// Whether this many presses led to the sighting from a place where a session began.
spec fn follows_home(map: FocusMap, sighting: Int, presses: Int) -> Bool {
  0 <= presses <= sighting < map.place_of.size
    and map.is_start(map.place_of[sighting - presses])
    and every press in sighting - presses + 1..sighting + 1 { map.is_press(press) }
}

pub fn find(map: FocusMap, is_steady: fn(Size) -> Bool) -> Routes {
  var last_moves = SideTable<PlaceId, MoveId?>.filled(map.places, none)
  var efforts = SideTable<PlaceId, Effort>.filled(map.places, Effort {})
  var queue = Heap.of(map.starts.keys().map(start => (Effort {}, start)), (a, b) => a < b)
  while queue.pop((a, b) => a < b) is some((effort, from)) {
    if effort > efforts[from] { continue }
    for id in map.places[from].moves_out {
      move = map.moves[id]
      onward = effort.after_move(is_steady(move.press))
      is_reached = map.starts.has(move.to) or last_moves[move.to] is not none
      if is_reached and onward >= efforts[move.to] { continue }

      last_moves[move.to] = id
      efforts[move.to] = onward
      queue.push((onward, move.to), (a, b) => a < b)
    }
  }

  Routes { map, last_moves, efforts }
}

pub fn Effort.after_move(self, is_steady: Bool) -> Effort {
  Effort { unsteady_moves: @unsteady_moves + Int(not is_steady), keys: @keys + 1 }
}

// Nobody could repeat more keys than this, so a shortcut is then taken after all.
const max_repeated_keys = 1000

// From now on a route repeats a session, from its start or the last time that it showed home's
// label.
pub fn Routes.avoid_shortcuts(edit self, design: Design) {
  claim identical(@map, old @map)

  var counts = List<Size>()
  for at, sighting in @map.recordings.sightings {
    shows_home = @map.recordings.label_at(at) is some(label)
      and design.only_with_label(label) == home
      and @map.starts.has(@map.place_of[at])
    counts.push(if sighting.key is none or shows_home { 0 } else { counts[at - 1] + 1 })
  }

  @presses_from_home = counts
}

// Returns how many presses to repeat just as they were recorded, or none to take the shortest way.
fn Routes.presses_to_repeat(self, sighting: Size) -> Size? {
  presses = try @presses_from_home.get(sighting)
  if presses <= max_repeated_keys { presses } else { none }
}

pub fn Routes.effort_to(self, sighting: Size) -> Effort {
  if @presses_from_home.is_empty() { return @efforts[@map.place_of[sighting]] }
  Effort { keys: @presses_from_home[sighting] }
}

// Returns a route to the place of this sighting.
pub fn Routes.to(self, sighting: Size) -> Route {
  claim leads_to(@map, result, @map.place_of[sighting])

  presses = @presses_to_repeat(sighting) else return @shortest_to(@map.place_of[sighting])
  List.filled_by(presses, step => sighting - presses + 1 + step)
}

fn Routes.shortest_to(self, goal: PlaceId) -> Route {
  claim leads_to(@map, result, goal)

  // The route is found from its end, so `place` is where the part that's known begins.
  var route = Route(), place = goal
  while not @map.starts.has(place) {
    invariant every press in route { @map.is_press(press) }
    invariant every step in 1..route.size {
      @map.place_of[route[step]] == @map.place_of[route[step - 1] - 1]
    }

    invariant if route.is_empty() {
      place == goal
    } else {
      @map.place_of[route[0]] == goal and @map.place_of[route[route.size - 1] - 1] == place
    }

    id = @last_moves[place] else panic("a session reached every place from its start")
    route.push(@map.moves[id].press)
    place = @map.moves[id].from
  }

  route.reversed()
}

// Returns a route that ends with this press.
pub fn Routes.through(self, press: Size) -> Route {
  proved require @map.is_press(press)
  claim leads_to(@map, result, @map.place_of[press]) and result.last() == press

  @to(press - 1) + [press]
}
