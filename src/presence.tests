fn during(number: Str, first: Size, last: Size) -> Presence {
  Presence(Span { number, first, last })
}

expect during("1", 0, 3).coexists_with(during("2", 3, 5))
expect during("1", 2, 2).coexists_with(during("2", 0, 5))
expect not during("1", 0, 3).coexists_with(during("2", 4, 5))
expect not during("1", 0, 3).coexists_with(during("1", 2, 5))
