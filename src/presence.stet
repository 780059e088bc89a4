// When a place is known to have existed. Two numbers that existed at the same time can't be one
// element, whereas two that never did may be one element that was renumbered.
import ./recordings { Recordings }

// A number was in use from one sighting to another, including both.
pub data Span { number: Text, first: Size, last: Size }

// The spans are in order, and don't overlap.
pub type Presence { spans: List<Span> }

pub fn Presence.new(span: Span) -> Presence { Presence { spans: [span] } }

// Returns the last sighting at which a number that was seen at `sighting` must still have existed.
// A key that changes the number has moved the highlight, so both of its ends existed together.
pub fn lasts_until(recordings: Recordings, sighting: Size) -> Size {
  has_next_press = recordings.sightings.get(sighting + 1) is some(next) and next.key is not none
  if has_next_press { sighting + 1 } else { sighting }
}

// Says whether the two had different numbers at the same time.
pub fn Presence.coexists_with(self, other: Presence) -> Bool {
  if @spans.size > other.spans.size { return other.coexists_with(self) }
  for span in @spans {
    from = other.spans.partition_point(each => each.last < span.first)
    to = other.spans.partition_point(each => each.first <= span.last)
    if other.spans[from..to].any(each => each.number != span.number) { return true }
  }

  false
}
