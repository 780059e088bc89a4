fn read_all(text: Str) -> List<Line> {
  var all = List<Line>()
  for_each("f", text, line => all.push(line))
  all
}

test "blank lines and comments are skipped, but still counted" {
  expect read_all("# about\r\n\r\n\tplay \"Play # now\" ok=x # why\r\n") == [
    Line {
      file: "f",
      number: 3,
      is_indented: true,
      tokens: [:word("play"), :label("Play # now"), :word("ok=x")],
    },
  ]
}

test "a label that's damaged is refused" {
  expect read_all("a\nb \"open") fails Mistake {
    line: 2,
    message: "a label has no closing quote",
    ..,
  }

  expect read_all(`a "tab\t"`) fails Mistake { line: 1, .. }
}

test "a quoted label reads back" (text: Text) {
  label = text.replace("\n", " ")
  expect read_all(quote(label))[0].tokens == [:label(label)]
}

table Source | text: Str {
  empty      | ""
  comment    | "# about"
  heading    | "screen home"
  element    | "  play \"Play\" ok=x"
  press      | "ok 4 \"Play\"\r"
}

// A file that holds nothing but its mark leaves a second one on the next file's first line.
type Marks = Int where 0 <= it <= 2

test "byte-order marks at the start of any lines change nothing" (sources: List<(Marks, Source)>) {
  marked = sources.map(((marks, source)) => "{"\u{feff}".repeat(marks)}{source.text}\n")
  plain = sources.map(((_, source)) => "{source.text}\n")
  expect read_all(marked.join("")) == read_all(plain.join(""))
}

expect read_all("\"\u{feff}\"")[0].tokens == [:label("\u{feff}")]
