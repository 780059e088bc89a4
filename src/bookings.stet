// The spans of the places that are paired with one element, kept so that those of a given time can
// be found without going through a whole session's.
import ./focus_map { PlaceId }
import ./presence { Span }

// `reach` is the latest sighting of this booking and of all those before it.
data Booking { place: PlaceId, first: Size, last: Size, reach: Size }

pub type Bookings { by_start: List<Booking> = [] }

pub fn Bookings.new() -> Bookings { Bookings {} }

pub fn Bookings.add(edit self, place: PlaceId, span: Span) {
  at = @count_begun_by(span.first)
  @by_start.insert(at, Booking { place, first: span.first, last: span.last, reach: span.last })
  @mend_reaches(at)
}

pub fn Bookings.remove(edit self, place: PlaceId, span: Span) {
  at = @by_start[..@count_begun_by(span.first)].find_last_where(each => each.place == place)
    else panic("only a span that was added is removed")
  _ = @by_start.remove(at)
  @mend_reaches(at)
}

// Adds the places that have a span that overlaps this one.
pub fn Bookings.find_during(self, span: Span, edit found: Set<PlaceId>) {
  too_early = @by_start.partition_point(each => each.reach < span.first)
  for at in too_early..@count_begun_by(span.last) {
    if @by_start[at].last >= span.first { found.add(@by_start[at].place) }
  }
}

fn Bookings.count_begun_by(self, sighting: Size) -> Size {
  @by_start.partition_point(each => each.first <= sighting)
}

fn Bookings.mend_reaches(edit self, from: Size) {
  for at in from..@by_start.size {
    reach = max(@by_start[at].last, if at == 0 { 0 } else { @by_start[at - 1].reach })
    if at > from and reach == @by_start[at].reach { return }
    @by_start[at].reach = reach
  }
}
