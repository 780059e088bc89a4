// Finds the places that are one element under different numbers. Two places are joined because both
// are home, because the same key on the same element led to both, or because both show a label that
// only one element of the design has. Whatever the reason, they're joined only if nothing that was
// recorded from there onward tells them apart. A key is only the same key where it expected the
// same member of a row that remembers.
import ./design { Design, ElementId, KeyId, Recall, home }
import ./focus_map { FocusMap, PlaceId }
import ./presence { Presence }

// Places that ought to be one element but contradict each other, as with two builds of an app, are
// separate versions of it. A place is tried against only this many, so that an erratic app can't
// take quadratic time. One that isn't joined is still reported in full.
const versions_to_try = 8

// Where many names are wrong, most joins of remembered members fail, but only after a long search.
const effort_per_place = 100

// The places that have been joined so far. Only a leader's entry is kept up to date.
type Group {
  leader: PlaceId,
  size: Size = 1,
  label: Text?,
  element: ElementId? = none,  // This is none for all groups, unless the elements are known.
  is_home: Bool,
  can_be_home: Bool,  // Whether its label allows that.
  presence: Presence,
  outcomes: Map<(KeyId, Recall?), List<PlaceId>> = Map(),
}

type Groups {
  of: SideTable<PlaceId, Group>,
  effort: Int = 0,  // How many pairs have been compared.
}

// Returns a place for each one, which is the same for those that are one element. `known` has the
// element of each sighting, and is empty if they aren't known.
pub fn find_leaders(
  design: Design,
  map: FocusMap,
  known: [ElementId?],
) -> SideTable<PlaceId, PlaceId> {
  var groups = Groups(design, map)
  for at, element in known { groups.of[map.place_of[at]].element = element }
  groups.join_renumbered(map)
  groups.join_sessions(map)
  groups.join_by_label(design, map)
  groups.join_remembered(design, map)
  SideTable<PlaceId, PlaceId>.filled_by(groups.of.items, group => groups.leader(group.leader))
}

fn Groups.new(design: Design, map: FocusMap) -> Groups {
  var of = SideTable<PlaceId, Group>.new()
  for id: PlaceId, place in map.places {
    of.push(Group {
      leader: id,
      label: place.label,
      is_home: map.starts.has(id),
      can_be_home: design.can_show(home, place.label),
      presence: place.presence,
    })
  }

  for move in map.moves {
    of[move.from].outcomes.get_or_insert((move.key, move.recall), []).push(move.to)
  }

  Groups { of }
}

fn Groups.leader(self, place: PlaceId) -> PlaceId {
  var at = place
  while @of[at].leader != at { at = @of[at].leader }
  at
}

// A key that led to a new number the second time has probably opened a screen that was rebuilt.
fn Groups.join_renumbered(edit self, map: FocusMap) {
  for move in map.moves {
    first_outcome = @of[@leader(move.from)].outcomes[(move.key, move.recall)][0]
    _ = @try_join(first_outcome, move.to)
  }
}

fn Groups.join_sessions(edit self, map: FocusMap) {
  var versions = List<PlaceId>()
  for start in map.starts { @join_a_version(edit versions, start) }
}

// Without this, an app that rebuilds its home screen would never seem to get back there, and each
// route would be as long as its session. Sessions whose homes weren't joined stay apart, so that
// every place belongs to one home. A dialog is left out, since its label doesn't say what opened
// it.
fn Groups.join_by_label(edit self, design: Design, map: FocusMap) {
  homes = map.recordings.sessions.map(session => @leader(map.place_of[session.start]))
  var versions = Map<(PlaceId, ElementId), List<PlaceId>>()
  for id: PlaceId, place in map.places {
    element = design.only_with_label(place.label else continue) else continue
    is_borrowed = @of[id].element is some(known) and known != element
    if is_borrowed or design.is_in_dialog(element) { continue }
    @join_a_version(edit versions.get_or_insert((homes[Int(place.sessions[0])], element), []), id)
  }
}

// Rows that remember seldom get the same press twice, so without this their renumbered tiles would
// seldom be joined, and routes would be nearly as long as their sessions. It takes the elements to
// be known, and leaves dialogs and other homes out, as labels do.
fn Groups.join_remembered(edit self, design: Design, map: FocusMap) {
  homes = map.recordings.sessions.map(session => @leader(map.place_of[session.start]))
  var versions = Map<(PlaceId, Recall, ElementId), List<PlaceId>>()
  max_effort = @effort + effort_per_place * map.places.size
  for move in map.moves {
    if @effort > max_effort { return }
    recall = move.recall else continue
    element = @of[move.to].element else continue
    if recall.member == design.groups[recall.group].members[0] or design.is_in_dialog(element) {
      continue
    }

    session = map.places[move.to].sessions[0]
    @join_a_version(
      edit versions.get_or_insert((homes[Int(session)], recall, element), []),
      move.to,
    )
  }
}

// Joins the place to the first version that it agrees with, or else makes it a new one. The
// versions are kept with the last one that was used first.
fn Groups.join_a_version(edit self, edit versions: List<PlaceId>, place: PlaceId) {
  if versions.find_where(version => @try_join(version, place)) is some(at) {
    _ = versions.remove(at)
  }

  versions.insert(0, place)
  versions.truncate(versions_to_try)
}

// Joins the two, with all the places that then have to be joined too, or else changes nothing.
fn Groups.try_join(edit self, a: PlaceId, b: PlaceId) -> Bool {
  joins = @plan_joins(a, b) else return false
  for (first, second) in joins { @join(@leader(first), @leader(second)) }
  true
}

// Returns the joins that follow from joining `a` and `b`, or none if one would hide a difference.
fn Groups.plan_joins(edit self, a: PlaceId, b: PlaceId) -> List<(PlaceId, PlaceId)>? {
  var joins = List<(PlaceId, PlaceId)>(), plan = Plan {}
  var pending = Deque.of([(a, b)])
  while pending.pop_front() is some((x, y)) {
    (first, second) = (plan.team_of(@leader(x)), plan.team_of(@leader(y)))
    if first == second { continue }

    for one in plan.teams[first] {
      for other in plan.teams[second] {
        @effort += 1
        if @of[one].is_apart_from(@of[other]) { return none }
        for pair in @of[one].outcomes_in_common(@of[other]) { pending.push_back(pair) }
      }
    }

    plan.merge(first, second)
    joins.push((x, y))
  }

  joins
}

fn Group.is_apart_from(self, other: Group) -> Bool {
  labels_differ = @label is not none and other.label is not none and @label != other.label
  misnames_home = (@is_home and not other.can_be_home) or (other.is_home and not @can_be_home)
  @element != other.element
    or labels_differ
    or misnames_home
    or @presence.coexists_with(other.presence)
}

// Returns the places that have to be the same, if each key is to act alike on the two groups.
fn Group.outcomes_in_common(self, other: Group) -> List<(PlaceId, PlaceId)> {
  var pairs = List<(PlaceId, PlaceId)>()
  for key, ours in @outcomes {
    theirs = other.outcomes.get(key) else continue
    for outcome in ours[1..] + theirs { pairs.push((ours[0], outcome)) }
  }

  pairs
}

fn Groups.join(edit self, a: PlaceId, b: PlaceId) {
  (kept, joined) = if @of[a].size >= @of[b].size { (a, b) } else { (b, a) }
  @of[joined].leader = kept
  other = @of[joined]
  edit group = @of[kept]
  group.size += other.size
  group.label = group.label else other.label
  group.is_home = group.is_home or other.is_home
  group.can_be_home = group.can_be_home and other.can_be_home
  group.presence.add(other.presence)
  for key, theirs in other.outcomes {
    // If both have tried the key, its outcomes are all being joined, so one can stand for them.
    if edit group.outcomes.get(key) is some(ours) {
      ours.truncate(1)
    } else {
      group.outcomes[key] = theirs
    }
  }
}

// Teams of groups that would be joined, if the whole plan works out.
type Plan { teams: List<List<PlaceId>> = [], team_by_group: Map<PlaceId, Size> = Map() }

fn Plan.team_of(edit self, group: PlaceId) -> Size {
  if @team_by_group.get(group) is some(team) { return team }
  @team_by_group[group] = @teams.size
  @teams.push([group])
  @teams.size - 1
}

fn Plan.merge(edit self, kept: Size, emptied: Size) {
  for group in replace(edit @teams[emptied], []) {
    @team_by_group[group] = kept
    @teams[kept].push(group)
  }
}
