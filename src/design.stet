// The designed focus map: where the highlight should move for each key.
import ./lines { Line, Mistake, Token }

pub type KeyId = index of Design.keys
pub type ScreenId = index of Design.screens
pub type ElementId = index of Design.elements
pub type GroupId = index of Design.groups

pub type Target =
  | stays
  | element(ElementId)
  | opener          // Back to the element that the dialog was opened from.
  | group(GroupId)  // To the member that last had the highlight, or else the first.

// A way back is a move that returns to where the highlight was, in an opener or in a group.
pub fn Target.is_way_back(self) -> Bool { self is :opener | :group(_) }

// A dialog opens on top of whatever had the highlight, so it can be designed once for many tiles.
pub data Screen { name: Text, is_dialog: Bool }

pub data Element {
  name: Text,
  label: Text?,  // An element without one may show any text, as a film's tile does.
  screen: ScreenId,
  targets: SideTable<KeyId, Target>,
  groups: List<GroupId> = [],  // Those that it's a member of.
}

// How long a group remembers. A design has it for the `session` on a screen, and `while_open` in a
// dialog. The others are what a faulty app may do.
pub table Retention {
  not_at_all
  same_position  // Nor does this, but it's entered as far along as the group that was left.
  visit          // Until the highlight is on another screen or dialog.
  while_open     // A screen is open until another is shown.
  session
}

// Elements of one screen that remember which of them last had the highlight.
pub data Group { name: Text, screen: ScreenId, members: List<ElementId>, retention: Retention }

// The member that a move to a group should go to, at one press.
pub data Recall { group: GroupId, member: ElementId }

pub type Design {
  pub readonly keys: List<Text>,
  pub readonly ignored_keys: Set<Text> = Set(),  // Recordings may have these too, to be skipped.
  pub readonly screens: List<Screen> = [],
  pub readonly elements: List<Element> = [],
  pub readonly groups: List<Group> = [],
  by_label: Map<Text, List<ElementId>> = Map(),
}
  claim every key in @keys { not @ignored_keys.has(key) }

// The first element of the design is where every session starts.
pub const home = ElementId(0)

const usual_keys: List<Text> = ["up", "down", "left", "right", "ok", "back"]

pub fn Design.find_key(self, name: Str) -> KeyId? {
  KeyId(try @keys.find_where(key => key == name))
}

pub fn Design.is_in_dialog(self, element: ElementId) -> Bool {
  @screens[@elements[element].screen].is_dialog
}

pub spec fn Design.is_member(self, element: ElementId, group: GroupId) -> Bool {
  @elements.get(Int(element)) is some(designed) and designed.groups.has(group)
}

// Returns where a key should take the highlight, or none if that's an opener that isn't known.
// `recall` only counts if it's of the group that the key leads to.
pub fn Design.destination(
  self,
  from: ElementId,
  key: KeyId,
  opener: ElementId?,
  recall: Recall?,
) -> ElementId? {
  match @elements[from].targets[key] {
    :stays => from
    :element(to) => to
    :opener => opener
    :group(group) if recall is some(known) and known.group == group => known.member
    :group(group) => @groups[group].members[0]
  }
}

// Returns the groups whose memory matters: they have several members, and a move names them.
pub fn Design.groups_in_use(self) -> List<GroupId> {
  claim every group: GroupId { result.has(group) == @uses_memory_of(group) }

  var named = Set<Target>()
  for at, element in @elements {
    invariant every target: Target {
      named.has(target) == any earlier in @elements[..at] { earlier.targets.items.has(target) }
    }

    named.extend(element.targets.items)
  }

  var in_use = List<GroupId>()
  for id: GroupId, group in @groups {
    invariant every other: GroupId {
      in_use.has(other) == (Int(other) < Int(id) and @uses_memory_of(other))
    }

    if group.members.size >= 2 and named.has(:group(id)) { in_use.push(id) }
  }

  in_use
}

// Whether the group has a choice of members, and a move names it.
pub spec fn Design.uses_memory_of(self, group: GroupId) -> Bool {
  @groups.get(Int(group)) is some(designed)
    and designed.members.size >= 2
    and any element in @elements { element.targets.items.has(:group(group)) }
}

pub fn Design.with_retention(self, groups: [GroupId], retention: Retention) -> Design {
  var changed = self
  for group in groups { changed.groups[group].retention = retention }
  changed
}

pub fn Design.with_label(self, label: Str) -> [ElementId] { @by_label.get(label) else [] }

pub fn Design.only_with_label(self, label: Str) -> ElementId? {
  if @with_label(label) is [only] { only } else { none }
}

// A label that the design gives is taken to belong to the elements that have it, unless others
// `may_borrow` it, as a film called "Search" does. An element that has a label shows no other.
pub fn Design.can_show(self, element: ElementId, label: Str?, may_borrow: Bool = false) -> Bool {
  shown = label else return true
  if @elements[element].label is some(designed) {
    designed == shown
  } else {
    may_borrow or not @by_label.has(shown)
  }
}

pub fn parse(file: Str, text: Str) -> Design {
  var design = Design { keys: usual_keys }
  var ids = Map<Text, ElementId>(), element_lines = List<Line>(), group_lines = List<Line>()
  var ignore_lines = List<Line>(), is_first_line = true
  lines.for_each(file, text, line => {
    if line.is_indented {
      design.add_element(line, edit ids)
      element_lines.push(line)
    } else if line.tokens[0] is :word("group") {
      group_lines.push(line)
    } else if line.tokens[0] is :word("ignore") {
      ignore_lines.push(line)
    } else {
      design.read_heading(line, is_first_line)
    }

    is_first_line = false
  })

  // These wait until the design's keys are certain, so that a late `keys` line gets the blame.
  for line in ignore_lines { design.add_ignored_keys(line) }

  if design.elements.is_empty() {
    fail Mistake { file, line: none, message: "the design has no elements" }
  }

  if design.is_in_dialog(home) {
    fail element_lines[0].mistake("the first element is home, so it can't be in a dialog")
  }

  // Groups and moves are read last, since one may name an element that's further down.
  var group_ids = Map<Text, GroupId>()
  for line in group_lines { design.add_group(line, ids, edit group_ids) }
  for index, line in element_lines { design.read_moves(ElementId(index), line, ids, group_ids) }

  design
}

fn Design.read_heading(edit self, line: Line, is_first_line: Bool) {
  proved require @ignored_keys.is_empty()

  match line.tokens {
    [:word("keys"), _, ..] => {
      if not is_first_line {
        fail line.mistake("`keys` has to be the design's first line")
      }

      @keys = read_keys(line)
    }
    [:word("screen"), :word(name)] => @screens.push(Screen { name, is_dialog: false })
    [:word("dialog"), :word(name)] => @screens.push(Screen { name, is_dialog: true })
    else => fail line.mistake(
      "expected `keys KEY...`, `ignore KEY...`, `screen NAME`, `dialog NAME`, `group NAME MEMBER...` or an indented element"
    )
  }
}

fn read_keys(line: Line) -> List<Text> {
  var keys = List<Text>()
  for token in line.tokens[1..] {
    key = read_key(line, token)
    if keys.has(key) { fail line.mistake("the key `{key}` is listed twice") }
    keys.push(key)
  }

  keys
}

fn Design.add_ignored_keys(edit self, line: Line) {
  if line.tokens.size < 2 { fail line.mistake("`ignore` needs at least one key") }
  for token in line.tokens[1..] {
    key = read_key(line, token)
    if @keys.has(key) {
      fail line.mistake("`{key}` is one of the design's keys, so it can't be ignored")
    }

    if not @ignored_keys.add(key) { fail line.mistake("the key `{key}` is already ignored") }
  }
}

fn read_key(line: Line, token: Token) -> Text {
  key = read_name(line, token)
  if key == "start" {
    fail line.mistake("`start` begins a session, so it can't name a key")
  }

  key
}

fn read_name(line: Line, token: Token) -> Text {
  if token is :word(name) and not name.has('=') { return name }
  fail line.mistake("expected a name, without quotes or `=`")
}

fn Design.add_element(edit self, line: Line, edit ids: Map<Text, ElementId>) {
  if @screens.is_empty() {
    fail line.mistake("an element needs a `screen` line above it")
  }

  name = read_name(line, line.tokens[0])
  if name == "opener" {
    fail line.mistake("`opener` is reserved, so it can't name an element")
  }

  if ids.has(name) {
    fail line.mistake("there's already an element named `{name}`")
  }

  id = ElementId(@elements.size)
  ids[name] = id
  var label: Text? = none
  if line.tokens is [_, :label(text), ..] and not text.is_empty() {
    label = text
    @by_label.get_or_insert(text, []).push(id)
  }

  @elements.push(Element {
    name,
    label,
    screen: ScreenId(@screens.size - 1),
    targets: SideTable<KeyId, Target>.filled(@keys, :stays),
  })
}

fn Design.add_group(
  edit self,
  line: Line,
  ids: Map<Text, ElementId>,
  edit group_ids: Map<Text, GroupId>,
) {
  if line.tokens.size < 3 {
    fail line.mistake("a group needs a name and at least one member")
  }

  name = read_name(line, line.tokens[1])
  if name == "opener" {
    fail line.mistake("`opener` is reserved, so it can't name a group")
  }

  if ids.has(name) {
    fail line.mistake("there's already an element named `{name}`")
  }

  if group_ids.has(name) { fail line.mistake("there's already a group named `{name}`") }

  var members = Set<ElementId>()
  for token in line.tokens[2..] {
    member = read_name(line, token)
    id = ids.get(member) else fail line.mistake("there's no element named `{member}`")
    if not members.add(id) { fail line.mistake("the member `{member}` is listed twice") }
  }

  screen = @elements[members.keys()[0]].screen
  if members.any(member => @elements[member].screen != screen) {
    fail line.mistake("a group's members have to be on one screen or dialog")
  }

  group = GroupId(@groups.size)
  group_ids[name] = group
  for member in members { @elements[member].groups.push(group) }
  retention: Retention = if @screens[screen].is_dialog { :while_open } else { :session }
  @groups.push(Group { name, screen, members: members.keys(), retention })
}

fn Design.read_moves(
  edit self,
  from: ElementId,
  line: Line,
  ids: Map<Text, ElementId>,
  group_ids: Map<Text, GroupId>,
) {
  first_move = if line.tokens is [_, :label(_), ..] { 2 } else { 1 }
  var given = Set<KeyId>()
  for token in line.tokens[first_move..] {
    :word(word) = token else fail line.mistake("a label has to come right after the element's name")
    (key_name, some(to_name)) =
      word.cut('=') else fail line.mistake("expected KEY=ELEMENT, but found `{word}`")
    key = @find_key(key_name) else fail line.mistake("`{key_name}` isn't one of the design's keys")
    if not given.add(key) { fail line.mistake("the key `{key_name}` is given twice") }

    if to_name == "opener" {
      if not @is_in_dialog(from) { fail line.mistake("only a dialog has an `opener`") }
      @elements[from].targets[key] = :opener
    } else if group_ids.get(to_name) is some(group) {
      @elements[from].targets[key] = :group(group)
    } else {
      to = ids.get(to_name) else fail line.mistake("there's no element named `{to_name}`")
      if to != from { @elements[from].targets[key] = :element(to) }
    }
  }
}
