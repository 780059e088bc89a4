// What the groups remember as a sequence of keys is pressed from home. This is the plain form of
// the rule, for trying routes. history.stet has one that can look back and be rewound.
import ./design { Design, ElementId, GroupId, KeyId, Recall, ScreenId, home }
import ./focus_map { FocusMap }
import ./pairing { Pairing }

pub type Memory {
  element: ElementId? = none,    // This is none on an extra stop.
  dialogs: List<ScreenId> = [],  // Those that are open, with the topmost last.
  members: Map<GroupId, ElementId> = Map(),
}

pub fn Memory.new(design: Design) -> Memory {
  var memory = Memory {}
  memory.highlight(design, home)
  memory
}

pub fn Memory.recall(self, design: Design, group: GroupId) -> Recall {
  Recall { group, member: @members.get(group) else design.groups[group].members[0] }
}

// Says whether a recorded press that relied on this can be repeated now.
pub fn Memory.allows(self, design: Design, relied_on: Recall?) -> Bool {
  recall = relied_on else return true
  @recall(design, recall.group) == recall
}

pub fn Memory.press(edit self, design: Design, key: KeyId, reached: ElementId?) {
  if reached is some(element) { return @highlight(design, element) }
  if @element is some(from) and design.elements[from].targets[key] == :opener {
    @close_dialogs(design, keeping: @dialogs.size - 1)
  }

  @element = none
}

fn Memory.highlight(edit self, design: Design, element: ElementId) {
  screen = design.elements[element].screen
  if not design.is_in_dialog(element) {
    @close_dialogs(design, keeping: 0)
  } else if @dialogs.find(screen) is some(depth) {
    @close_dialogs(design, keeping: depth + 1)
  } else {
    @dialogs.push(screen)
  }

  @element = element
  for group in design.elements[element].groups {
    // A first member needn't be stored, which keeps this quick to copy.
    if element == design.groups[group].members[0] {
      _ = @members.swap_remove(group)
    } else {
      @members[group] = element
    }
  }
}

fn Memory.close_dialogs(edit self, design: Design, keeping: Size) {
  while @dialogs.size > keeping and @dialogs.pop() is some(closed) {
    @members.retain((group, _) => design.groups[group].screen != closed)
  }
}

// Says whether each of these presses, repeated from home with nothing remembered, finds the member
// remembered that it did when it was recorded.
pub fn is_set_up(design: Design, map: FocusMap, pairing: Pairing, route: [Size]) -> Bool {
  var memory = Memory(design)
  for press in route {
    if not memory.allows(design, map.recalls[press]) { return false }
    memory.press(design, map.recordings.key_of(press), pairing.elements[map.place_of[press]])
  }

  true
}
