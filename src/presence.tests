fn during(number: Str, first: Size, last: Size) -> Presence {
  Presence(Span { number, first, last })
}

expect during("1", 0, 3).coexists_with(during("2", 3, 5))
expect during("1", 2, 2).coexists_with(during("2", 0, 5))
expect not during("1", 0, 3).coexists_with(during("2", 4, 5))
expect not during("1", 0, 3).coexists_with(during("1", 2, 5))

test "a place that was renumbered is absent between its numbers" {
  var presence = during("1", 8, 9)
  presence.add(during("2", 0, 2))
  presence.add(during("1", 6, 8))
  expect presence.spans.map(span => (span.first, span.last)) == [(0, 2), (6, 9)]
  expect not presence.coexists_with(during("3", 3, 5)) and presence.coexists_with(during("3", 3, 6))
}
