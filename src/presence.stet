// When a place is known to have existed. Two numbers that existed at the same time can't be one
// element, whereas two that never did may be one element that was renumbered.

// A number was in use from one sighting to another, including both.
pub data Span { number: Text, first: Size, last: Size }

// The spans are in order, and don't overlap.
pub type Presence { pub readonly spans: List<Span> }

pub fn Presence.new(span: Span) -> Presence { Presence { spans: [span] } }

pub fn Presence.extend_to(edit self, last: Size) { @spans[@spans.size - 1].last = last }

// Returns the positions of the spans that overlap this one, or where it belongs if there are none.
fn Presence.overlapping(self, span: Span) -> (Size, Size) {
  (
    @spans.partition_point(each => each.last < span.first),
    @spans.partition_point(each => each.first <= span.last),
  )
}

// Says whether the two had different numbers at the same time.
pub fn Presence.coexists_with(self, other: Presence) -> Bool {
  if @spans.size > other.spans.size { return other.coexists_with(self) }
  for span in @spans {
    (from, to) = other.overlapping(span)
    if other.spans[from..to].any(each => each.number != span.number) { return true }
  }

  false
}

// The two mustn't coexist, so spans that overlap have the same number, and become one.
pub fn Presence.add(edit self, other: Presence) {
  for span in other.spans {
    (from, to) = @overlapping(span)
    first = if from < to { min(span.first, @spans[from].first) } else { span.first }
    last = if from < to { max(span.last, @spans[to - 1].last) } else { span.last }
    @spans.remove_range(from, to)
    @spans.insert(from, Span { ..span, first, last })
  }
}
