// Splits the sessions into visits, each a stretch that's spent on one screen. Numbers hold during
// a visit, but the screen may have been rebuilt with new ones by the next.
import ./design { Design, ElementId, ScreenId, home }
import ./recordings { Recordings, StopId }

pub data Visit {
  // The sightings during which its numbers are known to have existed. A key that changes the number
  // has moved the highlight, so they still existed at the press that left the screen.
  first: Size,
  last: Size,
  opener: Size?,  // For a dialog, the sighting that it was opened from, if that's known.
}

// What is believed about each sighting so far.
type Trail { elements: List<ElementId?> = [], openers: List<Size?> = [] }

// Returns the visit that each sighting is part of.
pub fn find(design: Design, recordings: Recordings) -> List<Visit> {
  trail = follow(design, recordings)
  screens = trail.elements.map(guess => guess.map(id => design.elements[id].screen))
  var visits = List<Visit>(), first = 0
  for at, screen in screens {
    has_next_press = recordings.sightings.get(at + 1) is some(next) and next.key is not none
    if has_next_press and screen is not none and screens[at + 1] == screen { continue }

    last = if has_next_press { at + 1 } else { at }
    visits.grow_to(at + 1, Visit { first, last, opener: trail.openers[at] })
    first = at + 1
  }

  visits
}

// Guesses each sighting's element by following the keys through the design. That's exact for an app
// that follows its design. Where it loses track it makes no guess, which assumes the least.
fn follow(design: Design, recordings: Recordings) -> Trail {
  var known = SideTable<StopId, ElementId?>.filled(recordings.stops, none)
  var trail = Trail {}
  for press, sighting in recordings.sightings {
    if sighting.key is none { known[sighting.stop] = home }
    if known[sighting.stop] is none {
      known[sighting.stop] = trail.guess(design, recordings, press)
    }

    trail.add(design, known[sighting.stop])
  }

  trail
}

fn Trail.guess(self, design: Design, recordings: Recordings, press: Size) -> ElementId? {
  label = recordings.stop_at(press).label
  if @elements[press - 1] is some(from) {
    expected: ElementId? = match design.elements[from].targets[recordings.key_of(press)] {
      :stays => if recordings.changes_number(press) { none } else { from }
      :element(to) => to
      :opener => if @openers[press - 1] is some(opener) { @elements[opener] } else { none }
    }

    if expected is some(element) and design.can_show(element, label) { return element }
  }

  design.only_with_label(try label)
}

fn Trail.add(edit self, design: Design, element: ElementId?) {
  @openers.push(
    if element is some(id) and design.is_in_dialog(id) {
      @opener_of(design, design.elements[id].screen)
    } else {
      none
    }
  )
  @elements.push(element)
}

// Returns the opener of a dialog that has the highlight at the next sighting. One that's already
// open, perhaps beneath other dialogs, keeps the opener that it had.
fn Trail.opener_of(self, design: Design, dialog: ScreenId) -> Size? {
  previous = @elements.size - 1
  var beneath = previous
  while design.elements[try @elements[beneath]].screen != dialog {
    beneath = @openers[beneath] else return previous
  }

  @openers[beneath]
}
