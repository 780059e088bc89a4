// Splits the sessions into visits, each a stretch that's spent on one screen. Numbers hold during
// a visit, but the screen may have been rebuilt with new ones by the next.
import ./design { Design, ElementId, home }
import ./recordings { Recordings, StopId }

// The sightings during which a visit's numbers are known to have existed. A key that changes the
// number has moved the highlight, so they still existed at the press that left the screen.
pub data Visit { first: Size, last: Size }

// Returns the visit that each sighting is part of.
pub fn find(design: Design, recordings: Recordings) -> List<Visit> {
  screens = follow(design, recordings).map(guess => guess.map(id => design.elements[id].screen))
  var visits = List<Visit>(), first = 0
  for at, screen in screens {
    has_next_press = recordings.sightings.get(at + 1) is some(next) and next.key is not none
    if has_next_press and screen is not none and screens[at + 1] == screen { continue }

    visits.grow_to(at + 1, Visit { first, last: if has_next_press { at + 1 } else { at } })
    first = at + 1
  }

  visits
}

// Guesses each sighting's element by following the keys through the design. That's exact for an app
// that follows its design. Where it loses track it makes no guess, which assumes the least.
fn follow(design: Design, recordings: Recordings) -> List<ElementId?> {
  var known = SideTable<StopId, ElementId?>.filled(recordings.stops, none)
  var guesses = List<ElementId?>()
  for at, sighting in recordings.sightings {
    if sighting.key is none { known[sighting.stop] = home }
    if known[sighting.stop] is none {
      known[sighting.stop] = guess_new_stop(design, recordings, at, guesses[at - 1])
    }

    guesses.push(known[sighting.stop])
  }

  guesses
}

fn guess_new_stop(
  design: Design,
  recordings: Recordings,
  press: Size,
  from: ElementId?,
) -> ElementId? {
  label = recordings.stop_at(press).label
  if from is some(start) {
    expected: ElementId? = match design.elements[start].targets[recordings.key_of(press)] {
      :stays => if recordings.changes_number(press) { none } else { start }
      :element(to) => to
    }

    if expected is some(element) and design.can_show(element, label) { return element }
  }

  design.only_with_label(try label)
}
