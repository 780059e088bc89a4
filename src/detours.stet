// Leaves out the parts of a route that come back to where they began, and set up nothing.
part of routes

// A route's places, from home onward, and what was remembered at each.
type Walk {
  places: List<PlaceId> = [],
  history: History,
  junctions: Map<PlaceId, List<Size>> = Map(),  // Where on the walk a detour may begin or end.
}
  claim every place, points in @junctions {
    every at in points { @places.get(at) == place }
  }

// What the press after a route relies on, and the absences that those on it have to come after.
data Needs { relied_on: Recall?, absence: Absence? = none, after_visits: read Absences? = none }

fn Routes.without_detours(self, route: Route, needs: Needs, only_from_home: Bool) -> Route {
  proved require route.size > 0 and leads_to(@map, route, @map.place_of[route[route.size - 1]])
  claim leads_to(@map, result, @map.place_of[route[route.size - 1]])

  // Leaving out one detour can leave nothing for an earlier one to set up, or for a later one to
  // undo.
  var shortest = copy route
  while not shortest.is_empty() {
    shorter = @skip_detours(shortest, needs, only_from_home)
    if shorter.size == shortest.size { break }
    shortest = shorter
  }

  shortest
}

// Goes through the route from its end, keeping track of the groups and the absences that the rest
// of it relies on.
fn Routes.skip_detours(self, route: Route, needs: Needs, only_from_home: Bool) -> Route {
  proved require route.size > 0 and leads_to(@map, route, @map.place_of[route[route.size - 1]])
  claim leads_to(@map, result, @map.place_of[route[route.size - 1]])

  walk = @walk(route, only_from_home)
  var kept = Route(), at = route.size, needed = Set<GroupId>(), pending = List<Absence>()
  if needs.relied_on is some(recall) { needed.add(recall.group) }
  if needs.absence is some(absence) { pending.push(absence) }
  loop {
    invariant at <= route.size
      and leads_back(@map, kept, @map.place_of[route[route.size - 1]], walk.places[at])

    at = walk.earliest_like(at, earlier => {
      walk.history.is_alike(earlier, at, needed)
        and pending.all(each => each.is_made_by(@design, @pairing, walk.places[..earlier + 1]))
    })

    if at == 0 { return kept.reversed() }

    press = route[at - 1]
    kept.push(press)
    needed.retain(group => not walk.history.settles(group, at))
    if @map.recalls[press] is some(recall) { needed.add(recall.group) }
    pending = absences.left_before(@design, pending, @pairing.elements[walk.places[at]])
      else panic("the route makes its absences")
    if needs.after_visits?.get(press) is some(absence) { pending.push(absence) }
    at -= 1
  }
}

fn Routes.walk(self, route: Route, only_from_home: Bool) -> Walk {
  proved require route.size > 0 and every press in route { @map.is_press(press) }
  claim result.places.size == route.size + 1 and result.places[0] == @map.place_of[route[0] - 1]
  claim every step, press in route { result.places[step + 1] == @map.place_of[press] }

  var walk = Walk { history: History(@design) }
  for at, sighting in [route[0] - 1] + route {
    place = @map.place_of[sighting]
    walk.places.push(place)
    key = if at == 0 { none } else { @map.recordings.sightings[sighting].key }
    walk.history.push(key, @pairing.elements[place])
    if not only_from_home or @is_surely_home(sighting) {
      walk.junctions.get_or_insert(place, []).push(at)
    }
  }

  walk
}

// Returns the first point of the walk from which it could go on as it does from this one.
fn Walk.earliest_like(self, at: Size, is_alike: fn(Size) -> Bool) -> Size {
  claim result < @places.size and @places[result] == @places[at]

  junctions = @junctions.get(@places[at]) else return at
  count = junctions.partition_point(each => each < at)
  if junctions.get(count) != at { return at }
  junctions[..count].first_where(is_alike) else at
}
