// Splits the sessions into visits, each a stretch that's spent on one screen. Numbers hold during
// a visit, but the screen may have been rebuilt with new ones by the next.
import ./design { Design, ElementId, KeyId, Recall, ScreenId, home }
import ./history { History }
import ./recordings { Recordings, StopId }

pub data Visit {
  // The sightings during which its numbers are known to have existed. A key that changes the number
  // has moved the highlight, so they still existed at the press that left the screen.
  first: Size,
  last: Size,
  opener: Size?,  // For a dialog, the sighting that it was opened from.
}

// A dialog that's open, and the sighting that it was opened from.
data OpenDialog { screen: ScreenId, opener: Size }

// What is believed about each sighting so far: its element, the topmost dialog that was open, and
// what the groups remembered.
pub type Trail {
  pub readonly elements: List<ElementId?> = [],
  dialogs: List<OpenDialog?> = [],
  pub readonly history: History,
}

pub fn Trail.new(design: Design) -> Trail { Trail { history: History(design) } }

// Returns the visit that each sighting is part of.
pub fn find(design: Design, recordings: Recordings, believed: [ElementId?] = []) -> List<Visit> {
  trail = follow(design, recordings, believed)
  screens = trail.elements.map(guess => guess.map(id => design.elements[id].screen))
  var visits = List<Visit>(), first = 0
  for at, screen in screens {
    has_next_press = recordings.sightings.get(at + 1) is some(next) and next.key is not none
    if has_next_press and screen is not none and screens[at + 1] == screen { continue }

    last = if has_next_press { at + 1 } else { at }
    visits.grow_to(at + 1, Visit { first, last, opener: trail.opener_at(at) })
    first = at + 1
  }

  visits
}

// Returns what each press relied on, by the same beliefs or guesses.
pub fn recalls(design: Design, recordings: Recordings, believed: [ElementId?]) -> List<Recall?> {
  if design.groups.is_empty() { return List.filled(recordings.sightings.size, none) }
  follow(design, recordings, believed).history.recalls()
}

// Takes each sighting's element from `believed`. If that's empty, it guesses them by following the
// keys through the design, which is exact for an app that follows its design. Where it loses track
// it makes no guess, which assumes the least.
fn follow(design: Design, recordings: Recordings, believed: [ElementId?]) -> Trail {
  var known = SideTable<StopId, ElementId?>.filled(recordings.stops, none)
  var outside_dialogs = Set<StopId>(), trail = Trail(design)
  for press, sighting in recordings.sightings {
    if sighting.key is none { known[sighting.stop] = home }
    element = if believed.is_empty() {
      known[sighting.stop] else trail.guess(design, recordings, press)
    } else {
      believed[press]
    }

    known[sighting.stop] = element
    trail.push(design, sighting.key, element, was_outside: outside_dialogs.has(sighting.stop))
    if trail.opener_at(press) is none { outside_dialogs.add(sighting.stop) }
  }

  trail
}

// Adds the next sighting. `was_outside` says that its stop has been seen with no dialog open.
pub fn Trail.push(edit self, design: Design, key: KeyId?, element: ElementId?, was_outside: Bool) {
  dialog = match element {
    some(id) => @dialog_holding(design, id)
    none if was_outside => none
    none => @dialog_after(design, key else panic("a session starts on home"))
  }

  @elements.push(element)
  @dialogs.push(dialog)
  @history.push(key, element)
}

pub fn Trail.truncate(edit self, size: Size) {
  @elements.truncate(size)
  @dialogs.truncate(size)
  @history.truncate(size)
}

// Returns the sighting that opened the dialog that this one is in.
pub fn Trail.opener_at(self, sighting: Size) -> Size? { @dialogs[sighting]?.opener }

fn Trail.guess(self, design: Design, recordings: Recordings, press: Size) -> ElementId? {
  label = recordings.stop_at(press).label
  if @elements[press - 1] is some(from) {
    expected: ElementId? = match design.elements[from].targets[recordings.key_of(press)] {
      :stays => if recordings.changes_number(press) { none } else { from }
      :element(to) => to
      :group(group) => @history.member(group, press - 1)
      :opener => if @dialogs[press - 1] is some(dialog) { @elements[dialog.opener] } else { none }
    }

    if expected is some(element) and design.can_show(element, label) { return element }
  }

  design.only_with_label(try label)
}

// Returns the dialog of the element that's seen next. One that's already open, perhaps beneath
// other dialogs, keeps the opener that it had.
fn Trail.dialog_holding(self, design: Design, element: ElementId) -> OpenDialog? {
  if not design.is_in_dialog(element) { return none }
  screen = design.elements[element].screen
  previous = @dialogs.size - 1
  var beneath = previous
  while @dialogs[beneath] is some(dialog) {
    if dialog.screen == screen { return dialog }
    beneath = dialog.opener
  }

  OpenDialog { screen, opener: previous }
}

// Returns the dialog of an unknown stop that's seen next: the same one, unless the key closes that.
fn Trail.dialog_after(self, design: Design, key: KeyId) -> OpenDialog? {
  previous = @dialogs.size - 1
  dialog = try @dialogs[previous]
  closes = @elements[previous] is some(from) and design.elements[from].targets[key] == :opener
  if closes { @dialogs[dialog.opener] } else { dialog }
}
