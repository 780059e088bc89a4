// What each group remembered at each sighting, given the element that each sighting is of.
import ./design { Design, ElementId, GroupId, KeyId, Recall, ScreenId, home }

// A screen or a dialog that's open. Beneath a dialog is what was on top just before it opened.
data Layer { screen: ScreenId, opened: Size }

data Moment {
  element: ElementId?,
  recall: Recall? = none,  // For the press that led here.
  top: Layer,
  visit_start: Size,
  session_start: Size,
}

// This stays empty if the design has no groups.
pub type History {
  design: read Design,
  moments: List<Moment> = [],
  seen: SideTable<GroupId, List<Size>>,  // The sightings of each group's members.
}

pub fn History.new(design: Design) -> History {
  History { design, seen: SideTable<GroupId, List<Size>>.filled(design.groups, []) }
}

// Returns what the press that led to each sighting relied on.
pub fn History.recalls(self) -> List<Recall?> { @moments.map(moment => moment.recall) }

// Returns what the next press relies on, if it's a move to a group of several. So does a key on an
// extra stop that got in the way of such a move, since it may complete it.
pub fn History.recall_for(self, key: KeyId) -> Recall? {
  latest = try @moments.last()
  from = latest.element else return latest.recall
  :group(group) = @design.elements[from].targets[key] else return none
  if @design.groups[group].members.size == 1 { return none }
  Recall { group, member: @member(group, @moments.size - 1) }
}

// Returns the member that a move to the group should go to, just after this sighting.
pub fn History.member(self, group: GroupId, at: Size) -> ElementId {
  if @design.groups[group].retention == :same_position { return @member_in_line(group, at) }
  sightings = @seen[group]
  count = sightings.partition_point(each => each <= at)
  if count == 0 or sightings[count - 1] < @remembers_from(group, at) {
    return @design.groups[group].members[0]
  }

  @moments[sightings[count - 1]].element else panic("a member is an element")
}

fn History.member_in_line(self, group: GroupId, at: Size) -> ElementId {
  members = @design.groups[group].members
  from = @moments[at].element else return members[0]
  left = @design.elements[from].groups.min_by(id => @design.groups[id].members.size)
    else return members[0]
  position = @design.groups[left].members.find(from) else panic("it's a member of its groups")
  members[min(position, members.size - 1)]
}

// Says whether what the group remembers at this sighting owes nothing to those before it.
pub fn History.settles(self, group: GroupId, at: Size) -> Bool {
  is_member = @moments[at].element is some(id) and @design.elements[id].groups.has(group)
  is_member or @remembers_from(group, at) >= at
}

// Says whether the same dialogs were open at two sightings, and these groups remembered the same.
pub fn History.is_alike(self, a: Size, b: Size, groups: Set<GroupId>) -> Bool {
  groups.all(group => @member(group, a) == @member(group, b)) and @dialogs(a) == @dialogs(b)
}

fn History.dialogs(self, at: Size) -> List<ScreenId> {
  var dialogs = List<ScreenId>(), layer = @moments[at].top
  while @beneath(layer) is some(next) {
    dialogs.push(layer.screen)
    layer = next
  }

  dialogs
}

// Returns the earliest sighting that the group hasn't forgotten by this one.
fn History.remembers_from(self, group: GroupId, at: Size) -> Size {
  (designed, moment) = (@design.groups[group], @moments[at])
  match designed.retention {
    :session => moment.session_start
    :while_open => @layer_of(designed.screen, at)?.opened else (at + 1)
    :visit if moment.top.screen == designed.screen => moment.visit_start
    :visit | :not_at_all | :same_position => at + 1
  }
}

fn History.layer_of(self, screen: ScreenId, at: Size) -> Layer? {
  var layer = @moments[at].top
  while layer.screen != screen { layer = try @beneath(layer) }
  layer
}

fn History.beneath(self, layer: Layer) -> Layer? {
  if @design.screens[layer.screen].is_dialog { @moments[layer.opened - 1].top } else { none }
}

// Adds the next sighting. One without a key starts a session.
pub fn History.push(edit self, key: KeyId?, element: ElementId?) {
  if @design.groups.is_empty() { return }
  at = @moments.size
  if key is some(pressed) {
    (before, top) = (@moments[at - 1], @top_after(pressed, element))
    visit_start = if top == before.top { before.visit_start } else { at }
    @moments.push(Moment { ..before, element, recall: @recall_for(pressed), top, visit_start })
  } else {
    top = Layer { screen: @design.elements[home].screen, opened: at }
    @moments.push(Moment { element, top, visit_start: at, session_start: at })
  }

  for group in @design.elements[element else return].groups { @seen[group].push(at) }
}

// An extra stop closes nothing itself, but the key that led to it may have closed a dialog.
fn History.top_after(self, key: KeyId, reached: ElementId?) -> Layer {
  latest = @moments.size - 1
  if reached is some(element) {
    screen = @design.elements[element].screen
    return @layer_of(screen, latest) else Layer { screen, opened: latest + 1 }
  }

  before = @moments[latest]
  closes = before.element is some(from) and @design.elements[from].targets[key] == :opener
  if closes {
    @beneath(before.top) else panic("only a dialog has an opener")
  } else {
    before.top
  }
}

// Forgets all but the first `size` sightings.
pub fn History.truncate(edit self, size: Size) {
  while @moments.size > size and @moments.pop() is some(moment) {
    for group in @design.elements[moment.element else continue].groups { _ = @seen[group].pop() }
  }
}
