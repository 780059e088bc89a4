// Writes a report for a person to read. The totals come last, where a terminal leaves them in view.
import printf
import unicode
import ./lines
import ./report { Element, FaultyMove, Report, Untested }

pub fn write(report: Report) -> Text {
  var out = ""
  add_section(edit out, "Elements", table_of(report.elements.map(element_row)))
  add_section(edit out, "Untested moves", table_of(report.untested.map(untested_row)))
  add_section(edit out, "Wrong moves", report.wrong_moves.flat_map(fault_lines))
  add_section(edit out, "Extra stops", report.extra_stops.flat_map(fault_lines))
  if report.doubt is some(doubt) { add_section(edit out, "Doubt", [doubt]) }

  untested = report.untested.sum(each => each.keys.size)
  out.add("{report.wrong_moves.size.with_noun("wrong move")}, ")
  out.add("{report.extra_stops.size.with_noun("extra stop")}, ")
  out.add("{untested.with_commas()} of {report.designed_moves.with_noun("move")} untested\n")
  out
}

fn add_section(edit out: Text, title: Str, body: [Text]) {
  if body.is_empty() { return }
  out.add("{title}\n")
  for line in body { out.add("  {printf.replace_control_chars(line)}\n") }
  out.add("\n")
}

fn table_of(rows: [List<Text>]) -> List<Text> {
  unicode.format_table(rows, []).lines().map(line => "{line}")
}

fn element_row(element: Element) -> List<Text> {
  name = element.name else "(extra)"
  [
    if element.opened_from is some(opener) { "{name} from {opener}" } else { name },
    if element.label is some(label) { lines.quote(label) } else { "-" },
    element.numbers.map(each => "#{each.number} at {each.first_seen}").join(", "),
  ]
}

fn untested_row(untested: Untested) -> List<Text> {
  way = match untested.reached_by {
    none => "never reached"
    some([]) => "at the start"
    some(keys) => "after: {keys.join(" ")}"
  }

  [untested.element, untested.keys.join(" "), way]
}

fn fault_lines(fault: FaultyMove) -> List<Text> {
  more = if fault.seen.size > 1 {
    " and {(fault.seen.size - 1).with_noun("more time")}"
  } else {
    ""
  }

  var text: List<Text> = [
    "{fault.key} on {describe(fault.from)} {what_happened(fault)}",
    "  keys: {fault.keys.join(" ")}",
    "  seen: {fault.seen[0]}{more}",
  ]
  if fault.replay is some(replay) {
    text.push(
      "  these keys don't always do the same; if need be, repeat {replay.presses.with_noun("key")} from {replay.from}"
    )
  }

  text
}

fn what_happened(fault: FaultyMove) -> Text {
  did = if fault.to.name is none {
    "stopped on {describe(fault.to)}"
  } else if fault.to.name == fault.from.name {
    "stayed put"
  } else {
    "went to {describe(fault.to)}"
  }

  expected = fault.expected else return did
  if expected == fault.from.name {
    "should stay put, but {did}"
  } else {
    "should go to {expected}, but {did}"
  }
}

fn describe(element: Element) -> Text {
  if element.name is some(name) { return name }
  number = "#{element.numbers[0].number}"
  if element.label is some(label) { "{number} {lines.quote(label)}" } else { number }
}
