// Routes to a press that was only seen to go wrong after a visit to another screen or dialog. The
// main search knows nothing of visits, so this one goes backward from the press, until the main
// search has a route that sets up all that's left.
part of routes

// Returns a route that ends with this press, on which each press in `after_visits` comes after its
// absence. That goes for those on the way too, which might otherwise go right and lead elsewhere.
pub fn Routes.through_visits(self, press: Size, after_visits: Absences) -> Route {
  proved require @map.is_press(press)
  claim leads_to(@map, result, @map.place_of[press]) and result.last() == press

  repeated = @repeat_from_home(press, after_visits)
  only_from_home = repeated is not none
  route = repeated else @search_back(press, after_visits) else @session_up_to(press - 1)
  if route.is_empty() { return [press] }
  needs = Needs { relied_on: @map.recalls[press], absence: after_visits.get(press), after_visits }
  @without_detours(route, needs, only_from_home) + [press]
}

// Says whether each of these presses, repeated from home, comes after all that it relies on.
fn Routes.sets_up(self, route: Route, after_visits: Absences) -> Bool {
  places = route.map(press => @map.place_of[press - 1])
  for step, press in route {
    absence = after_visits.get(press) else continue
    if not absence.is_made_by(@design, @pairing, places[..step + 1]) { return false }
  }

  memory.is_set_up(@design, @map, @pairing, route)
}

// If shortcuts aren't allowed, returns the session's own presses before this one, from the last
// time at home that will do.
fn Routes.repeat_from_home(self, press: Size, after_visits: Absences) -> Route? {
  proved require @map.is_press(press)
  claim if result is some(route) { leads_to(@map, route, @map.place_of[press - 1]) }

  if @presses_from_home.is_empty() { return none }
  for start in reverse max(press - 1 - max_repeated_keys, 0)..press {
    invariant every later in max(start, 1)..press { @map.is_press(later) }

    if @is_surely_home(start) {
      route: Route = List.filled_by(press - 1 - start, step => start + 1 + step)
      if @sets_up(route + [press], after_visits) { return route }
    }

    if @map.recordings.sightings[start].key is none { break }
  }

  none
}

// The end of a route, and what that needs of the keys before it.
data Ending {
  place: PlaceId,                // Where it begins.
  presses: Route = [],           // Last to first, without the one that the route is for.
  recalls: List<Recall> = [],    // What has to be remembered there,
  to_set_up: List<Recall> = [],  // and those of them that aren't of a first member.
  absences: List<Absence> = [],  // What's left to make of them.
  cost: Int = 0,
  cost_before: Int = 0,  // A guess at what it costs to get to its place.
}

// After this many, the route is a session's own keys.
const endings_to_try = 20_000

// Each counts as this many keys. That's more than it usually takes to set up a member or to make a
// visit, so the search soon settles for a route that may not be the shortest. An absence costs more
// than an unsteady move, since there may be no other way to its member.
const member_cost = 4
const visit_cost = 8
const unsteady_cost = 16
const absence_cost = 24

fn cost_of(effort: Effort) -> Int { effort.keys + unsteady_cost * effort.unsteady_moves }

fn Ending.rank(self) -> (Int, Int) {
  to_make = @absences.sum(absence => absence_cost + visit_cost * absence.unmade.size)
  (@cost + @cost_before + member_cost * @to_set_up.size + to_make, -@cost)
}

fn is_more_promising(a: Ending, b: Ending) -> Bool { a.rank() < b.rank() }

// Returns a route after which the press can be repeated, or none if that takes too long to find.
fn Routes.search_back(self, press: Size, after_visits: Absences) -> Route? {
  proved require @map.is_press(press)
  claim if result is some(route) { leads_to(@map, route, @map.place_of[press - 1]) }

  goal = @map.place_of[press - 1]
  var queue = Heap<Ending>(), known = Set<(PlaceId, List<Recall>, List<Absence>)>(), tried = 0
  last = try @prepend(press, Ending { place: @map.place_of[press] }, after_visits)
  queue.push(Ending { ..last, presses: [] }, is_more_promising)
  while tried < endings_to_try and queue.pop(is_more_promising) is some(ending) {
    invariant every each in queue.items() { leads_back(@map, each.presses, goal, each.place) }

    // Endings that differ only in first members are many, and any of them usually does as well.
    if not known.add((ending.place, ending.to_set_up, ending.absences)) { continue }
    if @hardest_step(ending.place, ending.to_set_up) is some(step) {
      route = @steps_to(step) + ending.presses.reversed()
      if @sets_up(route + [press], after_visits) { return route }
    }

    for id in @map.places[ending.place].moves_in {
      invariant every each in queue.items() { leads_back(@map, each.presses, goal, each.place) }

      tried += 1
      var longer = @prepend(@map.moves[id].press, ending, after_visits) else continue
      if not @is_steady[Int(id)] { longer.cost += unsteady_cost }
      queue.push(longer, is_more_promising)
    }
  }

  none
}

// Returns the ending with this press before it, or none if that would spoil what it needs.
fn Routes.prepend(self, press: Size, ending: Ending, after_visits: Absences) -> Ending? {
  place = @map.place_of[press - 1]
  var recalls = ending.recalls, pending = ending.absences
  if @map.recalls[press] is some(recall) { recalls.push_unique(recall) }
  if after_visits.get(press) is some(absence) { pending.push(absence) }
  recalls = try @recalls_before(recalls, place)
  to_set_up = recalls.filter(recall => recall.member != @design.groups[recall.group].members[0])
  step = @hardest_step(place, to_set_up)
  Ending {
    place,
    presses: ending.presses + [press],
    recalls,
    to_set_up,
    absences: try absences.left_before(@design, pending, @pairing.elements[place]),
    cost: ending.cost + 1,
    cost_before: step.map(at => cost_of(@steps[at].effort)) else (ending.cost_before + 1),
  }
}

// Returns the recalls that being at this place doesn't settle, or none if it goes against one.
fn Routes.recalls_before(self, recalls: [Recall], place: PlaceId) -> List<Recall>? {
  id = @pairing.elements[place] else return recalls
  var left = List<Recall>()
  for recall in recalls {
    if @design.elements[id].groups.has(recall.group) {
      if recall.member != id { return none }
    } else if @design.is_in_dialog(recall.member) and not @design.is_in_dialog(id) {
      if recall.member != @design.groups[recall.group].members[0] { return none }
    } else {
      left.push(recall)
    }
  }

  left
}

// Of the main search's routes to the place with each of these members, the hardest is the likeliest
// to have them all. Returns its last step, or none if one of them wasn't found.
fn Routes.hardest_step(self, place: PlaceId, recalls: [Recall]) -> Size? {
  claim if result is some(at) { @steps.get(at)?.place == place }

  var hardest = try @best_steps.get((place, none))
  for recall in recalls {
    step = try @best_steps.get((place, recall))
    if @steps[step].effort > @steps[hardest].effort { hardest = step }
  }

  hardest
}
