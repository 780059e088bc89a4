// Writes a report for a person to read. The totals come last, where a terminal leaves them in view.
import printf
import unicode
import ./lines
import ./report { Element, FaultyMove, Report, Untested }

pub fn write(report: Report) -> Text {
  claim every line in all_lines(report) { result.contains(printable(line)) }

  var out = ""
  for line in all_lines(report) { out.add(printable(line)) }
  out
}

fn printable(line: Str) -> Text { "{printf.replace_control_chars(line)}\n" }

fn all_lines(report: Report) -> List<Text> {
  // Each fault's keys are printed, each row of untested moves, and each untested group.
  claim every fault in report.wrong_moves { result.has(indented(keys_line(fault))) }
  claim every fault in report.extra_stops { result.has(indented(keys_line(fault))) }
  claim every row in table_of(report.untested.map(untested_row)) { result.has(indented(row)) }
  claim if report.untested_memory is some(names) {
    every name in names { result.has(indented(name)) }
  }

  claim if report.doubt is some(doubt) { result.has(indented(doubt)) }

  var out = section("Elements", table_of(report.elements.map(element_row)))
  out += section("Untested moves", table_of(report.untested.map(untested_row)))
  if report.untested_memory is some(names) { out += section("Untested memory", names) }
  out += section("Wrong moves", faults_lines(report.wrong_moves))
  out += section("Extra stops", faults_lines(report.extra_stops))
  if report.doubt is some(doubt) { out += section("Doubt", [doubt]) }
  out.push(totals(report))
  out
}

fn totals(report: Report) -> Text {
  untested = report.untested.sum(each => each.keys.size)
  "{report.wrong_moves.size.with_noun("wrong move")}, "
    + "{report.extra_stops.size.with_noun("extra stop")}, "
    + "{untested.with_commas()} of {report.designed_moves.with_noun("move")} untested"
}

fn section(title: Str, body: [Text]) -> List<Text> {
  claim every line in body { result.has(indented(line)) }

  if body.is_empty() { return [] }
  var out: List<Text> = [title]
  for line in body { out.push(indented(line)) }
  out.push("")
  out
}

fn indented(line: Str) -> Text { "  {line}" }

fn faults_lines(faults: [FaultyMove]) -> List<Text> {
  claim every fault in faults { result.has(keys_line(fault)) }

  var out = List<Text>()
  for fault in faults { out += fault_lines(fault) }
  out
}

fn keys_line(fault: FaultyMove) -> Text {
  claim result == "  keys: {fault.keys.join(" ")}"

  "  keys: {fault.keys.join(" ")}"
}

fn table_of(rows: [List<Text>]) -> List<Text> {
  unicode.format_table(rows, []).lines().map(line => "{line}")
}

fn element_row(element: Element) -> List<Text> {
  name = element.name else "(extra)"
  [
    if element.opened_from is some(opener) { "{name} from {opener}" } else { name },
    if element.label is some(label) { lines.quote(label) } else { "-" },
    element.numbers.map(each => "#{each.number} at {each.first_seen}").join(", "),
  ]
}

fn untested_row(untested: Untested) -> List<Text> {
  claim if untested.reached_by is some(keys) and not keys.is_empty() {
    result.last() == "after: {keys.join(" ")}"
  }

  claim result is [element, keys, _]
    and element == untested.element
    and keys == untested.keys.join(" ")

  way = match untested.reached_by {
    none => "never reached"
    some([]) => "at the start"
    some(keys) => "after: {keys.join(" ")}"
  }

  [untested.element, untested.keys.join(" "), way]
}

fn fault_lines(fault: FaultyMove) -> List<Text> {
  claim result.has(keys_line(fault))

  more = if fault.seen.size > 1 {
    " and {(fault.seen.size - 1).with_noun("more time")}"
  } else {
    ""
  }

  var text: List<Text> = [
    "{fault.key} on {describe(fault.from)} {what_happened(fault)}",
    keys_line(fault),
    "  seen: {fault.seen[0]}{more}",
  ]
  if fault.replay is some(replay) {
    text.push(
      "  these keys don't always do the same; if need be, repeat {replay.presses.with_noun("key")} from {replay.from}"
    )
  }

  text
}

fn what_happened(fault: FaultyMove) -> Text {
  did = if fault.to.name is none {
    "stopped on {describe(fault.to)}"
  } else if fault.to.name == fault.from.name {
    "stayed put"
  } else {
    "went to {describe(fault.to)}"
  }

  expected = fault.expected else return did
  if expected == fault.from.name {
    "should stay put, but {did}"
  } else {
    "should go to {expected}, but {did}"
  }
}

fn describe(element: Element) -> Text {
  if element.name is some(name) { return name }
  number = "#{element.numbers[0].number}"
  if element.label is some(label) { "{number} {lines.quote(label)}" } else { number }
}
