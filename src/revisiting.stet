// Routes to a press that was only seen to go wrong after a visit to another screen or dialog.
part of routes

// Returns a route that ends with this press, on which each press in `after_visits` comes after its
// absence. That goes for those on the way too, which might otherwise go right and lead elsewhere.
pub fn Routes.through_visits(self, press: Size, after_visits: Absences) -> Route {
  proved require @map.is_press(press)
  claim leads_to(@map, result, @map.place_of[press]) and result.last() == press

  repeated = @repeat_from_home(press, after_visits)
  only_from_home = repeated is not none
  route = repeated else @session_up_to(press - 1)
  if route.is_empty() { return [press] }
  needs = Needs { relied_on: @map.recalls[press], absence: after_visits.get(press), after_visits }
  @without_detours(route, needs, only_from_home) + [press]
}

// Says whether each of these presses, repeated from home, comes after all that it relies on.
fn Routes.sets_up(self, route: Route, after_visits: Absences) -> Bool {
  places = route.map(press => @map.place_of[press - 1])
  for step, press in route {
    absence = after_visits.get(press) else continue
    if not absence.is_made_by(@design, @pairing, places[..step + 1]) { return false }
  }

  memory.is_set_up(@design, @map, @pairing, route)
}

// If shortcuts aren't allowed, returns the session's own presses before this one, from the last
// time at home that will do.
fn Routes.repeat_from_home(self, press: Size, after_visits: Absences) -> Route? {
  proved require @map.is_press(press)
  claim if result is some(route) { leads_to(@map, route, @map.place_of[press - 1]) }

  if @presses_from_home.is_empty() { return none }
  for start in reverse max(press - 1 - max_repeated_keys, 0)..press {
    invariant every later in max(start, 1)..press { @map.is_press(later) }

    if @is_surely_home(start) {
      route: Route = List.filled_by(press - 1 - start, step => start + 1 + step)
      if @sets_up(route + [press], after_visits) { return route }
    }

    if @map.recordings.sightings[start].key is none { break }
  }

  none
}
