// Short ways to reach each place from home, by recorded moves alone. A move to a group is only made
// while that remembers the member that it did when the move was recorded.
part detours, revisiting

import ./absences { Absence, Absences }
import ./design { Design, ElementId, GroupId, Recall, home }
import ./focus_map { FocusMap, MoveId, PlaceId }
import ./history { History }
import ./memory { Memory }
import ./pairing { Pairing }

// The presses to repeat, in order. Each is a position in the recordings' sightings.
pub type Route = List<Size>

// Whether the route begins where a session began, and each of its steps is a recorded press that
// was made from where the step before it ended.
pub spec fn leads_to(map: FocusMap, route: [Size], goal: PlaceId) -> Bool {
  if route.size == 0 { return map.is_start(goal) }
  (every press in route { map.is_press(press) })
    and map.is_start(map.place_of[route[0] - 1])
    and (every step in 1..route.size {
      map.place_of[route[step] - 1] == map.place_of[route[step - 1]]
    })
    and map.place_of[route[route.size - 1]] == goal
}

// A route that can be relied on is better than one that's shorter.
pub data Effort { unsteady_moves: Int = 0, keys: Int = 0 }

pub Effort is Ordered

// The last move of a route, and the step before it. The first step of a route has no move.
data Step { place: PlaceId, effort: Effort = Effort {}, last_move: (MoveId, Size)? = none }

// A place, and perhaps a member that has to be remembered there.
type Goal = (PlaceId, Recall?)

pub type Routes {
  design: read Design,
  pub readonly map: read FocusMap,
  pairing: read Pairing,
  is_steady: List<Bool>,  // For each move.
  steps: List<Step>,
  best_steps: Map<Goal, Size>,

  // If shortcuts aren't allowed, how many presses each sighting is from one that's surely of home.
  presses_from_home: List<Size> = [],
}
  claim every step in @steps { is_recorded(@map, @steps, step) }
  claim every goal, at in @best_steps { @steps.get(at)?.place == goal.0 }
  claim every at, presses in @presses_from_home { follows_home(@map, at, presses) }

spec fn is_recorded(map: FocusMap, steps: [Step], step: Step) -> Bool {
  (id, previous) = step.last_move else return map.is_start(step.place)
  Int(id) < map.moves.size
    and map.moves[id].to == step.place
    and steps.get(previous)?.place == map.moves[id].from
}

// Whether this many presses led to the sighting from a place where a session began.
spec fn follows_home(map: FocusMap, sighting: Int, presses: Int) -> Bool {
  0 <= presses <= sighting < map.place_of.size
    and map.is_start(map.place_of[sighting - presses])
    and every press in sighting - presses + 1..sighting + 1 { map.is_press(press) }
}

// There are too many combinations of members to try them all, so a route is only extended if it's
// the best to a place with some one member remembered. After this many such goals, that's only a
// member of a group that the place itself leads to. After the second number, it's no member at all.
const goals_for_any_group = 500_000
const goals_for_own_groups = 2_000_000

data Pending { effort: Effort, place: PlaceId, step: Size, memory: Memory }

fn is_before(a: Pending, b: Pending) -> Bool {
  (a.effort, a.place, a.step) < (b.effort, b.place, b.step)
}

pub fn find(
  design: Design,
  map: FocusMap,
  pairing: Pairing,
  is_steady: fn(Size) -> Bool,
) -> Routes {
  claim identical(result.map, map)

  steady = map.moves.map(move => is_steady(move.press))
  var routes = Routes { design, map, pairing, is_steady: steady, steps: [], best_steps: Map() }
  var queue = Heap<Pending>()
  in_use = design.groups_in_use()
  for start in map.starts {
    routes.offer(Step { place: start }, Memory(design), in_use, edit queue)
  }

  while queue.pop(is_before) is some(from) {
    place = routes.steps[from.step].place
    for id in map.places[place].moves_out {
      move = map.moves[id]
      if not from.memory.allows(design, move.recall) { continue }
      var memory = copy from.memory
      memory.press(design, move.key, pairing.elements[move.to])
      effort = from.effort.after_move(routes.is_steady[Int(id)])
      step = Step { place: move.to, effort, last_move: (id, from.step) }
      routes.offer(step, memory, in_use, edit queue)
    }
  }

  routes
}

// Keeps the step, and queues it, if it's the best way to some goal.
fn Routes.offer(
  edit self,
  step: Step,
  take memory: Memory,
  in_use: [GroupId],
  edit queue: Heap<Pending>,
) {
  proved require is_recorded(@map, @steps, step)
  claim identical(@map, old @map)
  claim @steps == old @steps or @steps == old @steps + [step]

  var recalls: List<Recall?> = [none]
  for group in @groups_to_watch(step.place, in_use) { recalls.push(memory.recall(@design, group)) }
  recalls.retain(recall => {
    best = @best_steps.get((step.place, recall)) else return true
    step.effort < @steps[best].effort
  })

  if recalls.is_empty() { return }
  at = @steps.size
  @steps.push(step)
  for recall in recalls { @best_steps[(step.place, recall)] = at }
  queue.push(Pending { effort: step.effort, place: step.place, step: at, memory }, is_before)
}

fn Routes.groups_to_watch(self, place: PlaceId, in_use: [GroupId]) -> List<GroupId> {
  if @best_steps.size < goals_for_any_group { return in_use }
  if @best_steps.size >= goals_for_own_groups { return [] }
  element = @pairing.elements[place] else return in_use
  @design.elements[element].targets.items.filter_map(target => if target is :group(group) {
    group
  } else {
    none
  })
}

pub fn Effort.after_move(self, is_steady: Bool) -> Effort {
  Effort { unsteady_moves: @unsteady_moves + Int(not is_steady), keys: @keys + 1 }
}

// Nobody could repeat more keys than this, so a shortcut is then taken after all.
const max_repeated_keys = 1000

// From now on a route repeats a session, from its start or the last time that it showed home's
// label, unless a press since then, or the next, relies on a member that was highlighted before.
pub fn Routes.avoid_shortcuts(edit self) {
  claim identical(@map, old @map)

  var counts = List<Size>(), homes = List<Size>(), last_seen = Map<ElementId, Size>()
  for at, place in @map.place_of {
    invariant every start in homes { start < at and follows_home(@map, at - 1, at - 1 - start) }
    invariant counts.size == at
      and every done, presses in counts { follows_home(@map, done, presses) }

    if @map.recordings.sightings[at].key is none { homes.clear() }
    if @is_surely_home(at) { homes.push(at) }
    if @pairing.elements[place] is some(element) { last_seen[element] = at }
    if @map.recalls.get(at + 1) is some(some(recall))
        and recall.member != @design.groups[recall.group].members[0] {
      while homes[homes.size - 1] > last_seen[recall.member] { _ = homes.pop() }
    }

    counts.push(at - homes[homes.size - 1])
  }

  @presses_from_home = counts
}

fn Routes.is_surely_home(self, sighting: Size) -> Bool {
  if @map.recordings.sightings[sighting].key is none { return true }
  @map.recordings.label_at(sighting) is some(label)
    and @design.only_with_label(label) == home
    and @map.starts.has(@map.place_of[sighting])
}

// Returns how many presses to repeat just as they were recorded, or none to take the shortest way.
fn Routes.presses_to_repeat(self, sighting: Size) -> Size? {
  presses = try @presses_from_home.get(sighting)
  if presses <= max_repeated_keys { presses } else { none }
}

// `relied_on` is what has to be remembered on arrival, as it was at this sighting.
pub fn Routes.effort_to(self, sighting: Size, relied_on: Recall? = none) -> Effort {
  if not @presses_from_home.is_empty() { return Effort { keys: @presses_from_home[sighting] } }
  if @best_steps.get((@map.place_of[sighting], relied_on)) is some(at) { return @steps[at].effort }
  start = @map.recordings.sessions[@map.recordings.stop_at(sighting).session].start
  Effort { unsteady_moves: Int.max_value(), keys: sighting - start }
}

// Returns a route to the place of this sighting.
pub fn Routes.to(self, sighting: Size, relied_on: Recall? = none) -> Route {
  claim leads_to(@map, result, @map.place_of[sighting])

  goal = @map.place_of[sighting]
  repeated = @presses_to_repeat(sighting)
  route: Route = if repeated is some(presses) {
    List.filled_by(presses, step => sighting - presses + 1 + step)
  } else if @best_steps.get((goal, relied_on)) is some(step) {
    @steps_to(step)
  } else {
    @session_up_to(sighting)
  }

  if @design.groups.is_empty() or route.is_empty() { return route }
  @without_detours(route, Needs { relied_on }, only_from_home: repeated is not none)
}

fn Routes.steps_to(self, last: Size) -> Route {
  require last < @steps.size
  claim leads_to(@map, result, @steps[last].place)

  // The route is found from its end, so `at` is the step where the part that's known begins.
  var route = Route(), at = last
  while @steps[at].last_move is some((id, previous)) {
    invariant leads_back(@map, route, @steps[last].place, @steps[at].place)

    route.push(@map.moves[id].press)
    at = previous
  }

  route.reversed()
}

// Whether these presses, taken last to first, lead from `from` to `goal`.
spec fn leads_back(map: FocusMap, presses: [Size], goal: PlaceId, from: PlaceId) -> Bool {
  if presses.size == 0 { return from == goal }
  (every press in presses { map.is_press(press) })
    and map.place_of[presses[0]] == goal
    and (every step in 1..presses.size {
      map.place_of[presses[step]] == map.place_of[presses[step - 1] - 1]
    })
    and map.place_of[presses[presses.size - 1] - 1] == from
}

// A session's own presses always set up what it relied on, even where the search found no way to.
fn Routes.session_up_to(self, sighting: Size) -> Route {
  claim leads_to(@map, result, @map.place_of[sighting])

  var start = sighting
  while @map.recordings.sightings[start].key is not none {
    invariant start <= sighting and every press in start + 1..sighting + 1 { @map.is_press(press) }

    start -= 1
  }

  List.filled_by(sighting - start, step => start + 1 + step)
}

// Returns a route that ends with this press.
pub fn Routes.through(self, press: Size) -> Route {
  proved require @map.is_press(press)
  claim leads_to(@map, result, @map.place_of[press]) and result.last() == press

  @to(press - 1, @map.recalls[press]) + [press]
}
