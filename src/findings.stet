// Compares each recorded press with the design, once the places have been paired.
import ./absences { Absences }
import ./design { Design, ElementId, GroupId, KeyId }
import ./focus_map { FocusMap, PlaceId }
import ./pairing { Pairing }
import ./routes { Route, Routes }

// A key on an element of the design.
pub data Trial { from: ElementId, key: KeyId }

// Presses with the same problem are reported as one fault.
pub type Problem =
  | wrong_move(Trial, to: ElementId)
  | extra_stop(Trial, label: Text?)
  | further_stop(PlaceId)  // An extra stop that no designed move led to.

pub data Fault {
  problem: Problem,
  presses: List<Size>,  // Every press that showed it.
  example: Size,        // The one that's easiest to reach.
  route: Route,         // From home, up to and including that one.
}

spec fn element_of(pairing: Pairing, place: PlaceId?) -> ElementId? {
  try pairing.elements.get(try place)
}

pub spec fn element_at(map: FocusMap, pairing: Pairing, sighting: Int) -> ElementId? {
  element_of(pairing, map.place_of.get(sighting))
}

// Whether this sighting is a press of the trial's key, made on the trial's element.
pub spec fn tries(map: FocusMap, pairing: Pairing, press: Int, trial: Trial) -> Bool {
  map.is_press(press)
    and map.recordings.sightings[press].key == trial.key
    and element_at(map, pairing, press - 1) == trial.from
}

// The member that the map has the group remember at this press, which is otherwise its first.
spec fn member_for(design: Design, map: FocusMap, press: Int, group: GroupId) -> ElementId? {
  if map.recalls.get(press) is some(some(recall)) and recall.group == group { return recall.member }
  (try design.groups.get(Int(group))).members.first()
}

// Whether the press was made on an element of the design, and didn't do what the design says.
pub spec fn goes_against(design: Design, map: FocusMap, pairing: Pairing, press: Int) -> Bool {
  if not map.is_press(press) { return false }
  key = map.recordings.sightings[press].key else return false
  from = element_at(map, pairing, press - 1) else return false
  designed = design.elements.get(Int(from)) else return false
  reached = element_at(map, pairing, press)
  target = designed.targets.get(key) else return false
  match target {
    :stays => reached != from
    :element(to) => reached != to
    :group(group) => reached != member_for(design, map, press, group)
    :opener => {
      place = map.places.get(Int(map.place_of[press - 1])) else return false

      // Whatever opened a dialog, a way back has to move the highlight.
      opener = element_of(pairing, place.opener) else return reached == from
      reached != opener
    }
  }
}

// Whether the press did just what the problem says.
pub spec fn shows(
  design: Design,
  map: FocusMap,
  pairing: Pairing,
  press: Int,
  problem: Problem,
) -> Bool {
  if not map.is_press(press) { return false }
  reached = element_at(map, pairing, press)
  match problem {
    :wrong_move(trial, to) => tries(map, pairing, press, trial)
      and goes_against(design, map, pairing, press)
      and reached == to
    :extra_stop(trial, _) => tries(map, pairing, press, trial) and reached is none
    :further_stop(place) => map.place_of[press] == place and reached is none
  }
}

// If the fault is that a move to a group landed on another of its members, and each of its presses
// had a visit, whether its route makes the visits of the press that it repeats.
spec fn keeps_visits(design: Design, map: FocusMap, pairing: Pairing, fault: Fault) -> Bool {
  :wrong_move(trial, to) = fault.problem else return true
  from = design.elements.get(Int(trial.from)) else return true
  some(:group(group)) = from.targets.get(trial.key) else return true
  not design.is_member(to, group)
    or (any press in fault.presses { not absences.has_visit(design, map, pairing, group, press) })
    or absences.repeats_visits(design, map, pairing, group, fault.route)
}

pub spec fn is_sound(design: Design, map: FocusMap, pairing: Pairing, fault: Fault) -> Bool {
  shows(design, map, pairing, fault.example, fault.problem)
    and (every press in fault.presses { shows(design, map, pairing, press, fault.problem) })
    and fault.route.last() == fault.example
    and routes.leads_to(map, fault.route, map.place_of[fault.example])
    and keeps_visits(design, map, pairing, fault)
}

// Returns the faults, in the order that they were first seen.
pub fn faults(design: Design, pairing: Pairing, ways: Routes) -> List<Fault> {
  // Each fault was really recorded, and comes with recorded moves that lead from home through it.
  // If it was only seen after a visit, they make the visits too.
  claim every fault in result { is_sound(design, ways.map, pairing, fault) }

  // No press that goes against the design is left out.
  claim every press in 0..ways.map.recordings.sightings.size {
    if goes_against(design, ways.map, pairing, press) {
      any fault in result { fault.presses.has(press) }
    }
  }

  map = ways.map
  groups = presses_by_problem(design, map, pairing).entry_list()
  var after_visits = Absences()
  for group in groups {
    for press, absence in absences_before(design, map, pairing, group.key, group.value) {
      after_visits[press] = absence
    }
  }

  var faults = List<Fault>()
  for at, group in groups {
    invariant faults.size == at
      and every done in 0..at { faults[done].presses == groups[done].value }

    (problem, presses) = (group.key, group.value)
    example = presses.min_by(press => ways.effort_to(press - 1, map.recalls[press]))
      else panic("a problem comes from a press")
    route = if after_visits.has(example) {
      ways.through_visits(example, after_visits)
    } else {
      ways.through(example)
    }

    fault = Fault { problem, presses, example, route }
    if not makes_its_visits(design, map, pairing, fault) { panic("a fault's keys make its visits") }
    faults.push(fault)
  }

  faults
}

// Returns the group, if the problem is that a move to it landed on another of its members.
fn group_misremembered(design: Design, problem: Problem) -> GroupId? {
  :wrong_move(trial, to) = problem else return none
  :group(group) = design.elements[trial.from].targets[trial.key] else return none
  if design.elements[to].groups.has(group) { group } else { none }
}

// Returns the absence before each of a fault's presses, or nothing unless each of them had a visit.
fn absences_before(
  design: Design,
  map: FocusMap,
  pairing: Pairing,
  problem: Problem,
  presses: [Size],
) -> Absences {
  var found = Absences()
  group = group_misremembered(design, problem) else return found
  for press in presses {
    found[press] = absences.before(design, map, pairing, group, press) else return Absences()
  }

  found
}

fn makes_its_visits(design: Design, map: FocusMap, pairing: Pairing, fault: Fault) -> Bool {
  claim if result { keeps_visits(design, map, pairing, fault) }

  group = group_misremembered(design, fault.problem) else return true
  fault.presses.any(press => absences.before(design, map, pairing, group, press) is none)
    or absences.is_repeated(design, map, pairing, group, fault.route)
}

// Returns what each fault would be, without working out its keys.
pub fn problems(design: Design, map: FocusMap, pairing: Pairing) -> List<Problem> {
  presses_by_problem(design, map, pairing).keys()
}

pub fn first_wrong_move(design: Design, map: FocusMap, pairing: Pairing) -> Size? {
  for problem, presses in presses_by_problem(design, map, pairing) {
    if problem is :wrong_move(_, _) { return presses[0] }
  }

  none
}

fn presses_by_problem(design: Design, map: FocusMap, pairing: Pairing) -> Map<Problem, List<Size>> {
  claim every problem, presses in result {
    every press in presses { shows(design, map, pairing, press, problem) }
  }

  claim every press in 0..map.recordings.sightings.size {
    if goes_against(design, map, pairing, press) {
      any _, presses in result { presses.has(press) }
    }
  }

  // An extra stop that a designed move led to is reported under that move.
  var explained = Set<PlaceId>(), labels = Map<Trial, Text>()
  for move in map.moves {
    if pairing.expected(design, map, move.press) is not none { explained.add(move.to) }
    if problem_of(design, map, pairing, move.press) is some(:extra_stop(trial, some(label))) {
      _ = labels.get_or_insert(trial, label)
    }
  }

  var groups = Map<Problem, List<Size>>()
  for press, sighting in map.recordings.sightings {
    if sighting.key is none { continue }
    var problem = problem_of(design, map, pairing, press) else continue
    if problem is :further_stop(place) and explained.has(place) { continue }

    // A stop whose label wasn't captured is taken for the one that the same move led to elsewhere.
    if problem is :extra_stop(trial, none) {
      problem = :extra_stop(trial, label: labels.get(trial))
    }

    groups.get_or_insert(problem, []).push(press)
  }

  groups
}

pub fn problem_of(design: Design, map: FocusMap, pairing: Pairing, press: Size) -> Problem? {
  (from, to) = (map.place_of[press - 1], map.place_of[press])
  reached = pairing.elements[to]
  if pairing.elements[from] is some(start) {
    trial = Trial { from: start, key: map.recordings.key_of(press) }
    if pairing.expected(design, map, press) is some(expected) {
      end = reached else return :extra_stop(trial, label: map.places[to].label)
      return if end == expected { none } else { :wrong_move(trial, to: end) }
    }

    if reached == start { return :wrong_move(trial, to: start) }
  }

  // The design doesn't say where a key leads from an extra stop, or from a dialog that one opened,
  // so long as it moves. That way back is to the stop that opened it, whatever number that has now.
  is_way_back = pairing.elements[from] is not none
    and map.places[from].opener is some(opener)
    and (map.places[to].label is none
      or map.places[opener].label is none
      or map.places[to].label == map.places[opener].label)
  if reached is none and from != to and not is_way_back { :further_stop(to) } else { none }
}

// Returns the keys that no recording tried on an element, in the design's order.
pub fn untested(design: Design, map: FocusMap, pairing: Pairing) -> List<Trial> {
  // A key is called untested exactly when no recording pressed it on that element.
  claim every trial: Trial {
    result.has(trial)
      == (Int(trial.from) < design.elements.size
        and Int(trial.key) < design.keys.size
        and every press in 0..map.recordings.sightings.size {
          not tries(map, pairing, press, trial)
        })
  }

  var tried = Set<Trial>()
  for press, sighting in map.recordings.sightings {
    invariant every trial: Trial {
      tried.has(trial) == any earlier in 0..press { tries(map, pairing, earlier, trial) }
    }

    key = sighting.key else continue
    if pairing.elements[map.place_of[press - 1]] is some(from) { tried.add(Trial { from, key }) }
  }

  all_trials(design).filter(trial => not tried.has(trial))
}

fn all_trials(design: Design) -> List<Trial> {
  claim every trial: Trial {
    result.has(trial)
      == (Int(trial.from) < design.elements.size and Int(trial.key) < design.keys.size)
  }

  var trials = List<Trial>()
  for from in 0..design.elements.size {
    for key in 0..design.keys.size {
      trials.push(Trial { from: ElementId(from), key: KeyId(key) })
    }
  }

  trials
}

// Whether this is a press of a move to the group, while it remembered another member than its
// first.
pub spec fn tries_memory(
  design: Design,
  map: FocusMap,
  pairing: Pairing,
  press: Int,
  group: GroupId,
) -> Bool {
  map.is_press(press)
    and map.recordings.sightings[press].key is some(key)
    and element_at(map, pairing, press - 1) is some(from)
    and design.elements.get(Int(from)) is some(element)
    and element.targets.get(key) == :group(group)
    and design.groups.get(Int(group)) is some(designed)
    and member_for(design, map, press, group) != designed.members.first()
}

pub spec fn is_untried(design: Design, map: FocusMap, pairing: Pairing, group: GroupId) -> Bool {
  design.uses_memory_of(group) and every press in 0..map.recordings.sightings.size {
    not tries_memory(design, map, pairing, press, group)
  }
}

// Returns the groups that could be forgetting for all that was recorded, in the design's order.
pub fn untested_memory(design: Design, map: FocusMap, pairing: Pairing) -> List<GroupId> {
  claim every group: GroupId { result.has(group) == is_untried(design, map, pairing, group) }

  var tried = Set<GroupId>()
  for press, sighting in map.recordings.sightings {
    invariant every group: GroupId {
      tried.has(group)
        == any earlier in 0..press { tries_memory(design, map, pairing, earlier, group) }
    }

    key = sighting.key else continue
    from = pairing.elements[map.place_of[press - 1]] else continue
    :group(group) = design.elements[from].targets[key] else continue
    if pairing.expected(design, map, press) != design.groups[group].members[0] { tried.add(group) }
  }

  design.groups_in_use().filter(group => not tried.has(group))
}

// A key that's called untested is never also called broken.
pub proof fn untested_is_never_broken(design: Design, pairing: Pairing, ways: Routes) {
  claim every fault in faults(design, pairing, ways) {
    if fault.problem is :wrong_move(trial, _) | :extra_stop(trial, _) {
      not untested(design, ways.map, pairing).has(trial)
    }
  }
}
