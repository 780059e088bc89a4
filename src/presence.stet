// When a place is known to have existed. Two numbers that existed at the same time can't be one
// element, whereas two that never did may be one element that was renumbered.

// A number was in use from one sighting to another, including both.
pub data Span { number: Text, first: Size, last: Size }

// The spans are in order, and don't overlap.
pub type Presence { spans: List<Span> }

pub fn Presence.new(span: Span) -> Presence { Presence { spans: [span] } }

pub fn Presence.extend_to(edit self, last: Size) { @spans[@spans.size - 1].last = last }

// Says whether the two had different numbers at the same time.
pub fn Presence.coexists_with(self, other: Presence) -> Bool {
  if @spans.size > other.spans.size { return other.coexists_with(self) }
  for span in @spans {
    from = other.spans.partition_point(each => each.last < span.first)
    to = other.spans.partition_point(each => each.first <= span.last)
    if other.spans[from..to].any(each => each.number != span.number) { return true }
  }

  false
}
