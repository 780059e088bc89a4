type Time = Int where 0 <= it <= 12

test "just the places that overlap are found, whatever was added and removed" (
  steps: List<(Time, Time, Bool)>,
) {
  var bookings = Bookings(), booked = List<(PlaceId, Span)>()
  for index, (first, length, removes) in steps {
    span = Span { number: "1", first, last: first + length }
    if removes and not booked.is_empty() {
      (place, earlier) = booked.remove(first % booked.size)
      bookings.remove(place, earlier)
    } else {
      booked.push((PlaceId(index), span))
      bookings.add(PlaceId(index), span)
    }

    var found = Set<PlaceId>()
    bookings.find_during(span, edit found)
    overlapping = booked.filter(((_, each)) => each.first <= span.last and span.first <= each.last)
    expect found == Set.of(overlapping.map(((place, _)) => place))
  }
}
