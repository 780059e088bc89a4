import random
import ./design as designs
import ./report
import ./samples { films, record, rows }
import ./television { Numbering, Tape }

// Lists each fault with its lines, and then any doubt's first word. `~` begins a session that goes
// from Dune, which is new1, to Alien, which is new2.
fn verdict(text: Str, design_text: Str = films) -> Text {
  design = designs.parse("d", design_text)
  recordings =
    record(design, text.replace("~", "start 1 'Featured', down 2 'Dune', right 3 'Alien'"))
  found = report.make(design, find(design, recordings))
  var parts = (found.wrong_moves + found.extra_stops).map(
    fault => "{fault.key} to {fault.to.name else "?"} {fault.seen.sorted().join(" ")}"
  )
  if found.doubt is some(doubt) { parts.push("doubt {doubt.cut(' ').0}") }
  parts.join(", ")
}

test "a title counts only if the opener had another, and just one other element has it" {
  expect verdict("start 1, down 2 'Dune', right 3, ok 4, back 5 'Dune'") == ""
  expect verdict("~, down 6 'Dune', up 3, ok 4, back 5 'Dune'") == ""
  expect verdict("~, ok 4, back 5 'Heat'") == ""
  expect verdict("~, right 4 'Dune'") == ""
}

test "only an element's latest title counts, and only in its session" {
  expect verdict("~, left 2 'Heat', right 3, ok 4, back 5 'Dune'") == ""
  expect verdict("~, start 1, down 2, right 3 'Alien', ok 4, back 5 'Dune'") == ""
  expect verdict("~, start 1, down 2 'Dune', right 3, ok 4, back 5 'Dune'") == ""
}

test "a title counts whatever number comes with it, or on a later line with that number" {
  expect verdict("~, ok 4, back {each(2, 3, 5)} 'Dune'") == "back to new1 r:5, doubt r:5"
  expect verdict("~, ok 4, back 5, left 5 'Dune'") == "back to new1 r:5"
}

test "each wrong way back goes to the element that has its title" {
  expect verdict("~, ok 4, back 5 'Dune', ~, right 4 'Heat', ok 5, back 6 'Alien'")
    == "back to new1 r:5, back to new2 r:11, doubt r:5"
}

test "a way back that shows no title is taken to go wrong as the others did" {
  expect verdict(
    "~, ok 4, back 5 'Dune', ~, {each("up 1, down 2, right 3", "down 8, right 9, right 9")}, ok 4, back 5"
  ) == "back to new1 r:13 r:5, doubt r:5"
}

test "a row that was seen to be reordered is no fault, however often, and hides none" {
  reordered = "~, ok 4, back 5 'Dune', left 6 'Alien', left 6, "
  expect verdict(reordered.repeat(5)) == ""
  expect verdict("{reordered}start 1, left 2 'Search'") == "left to search r:9"
  expect verdict("{reordered}~, ok 4, back 5 'Dune'") == "doubt r:12"
}

test "in an app that has another fault, a title weighs what the element's old number does" {
  wrong = each(2, 5)
  other = "start 1, left 2 'Search'"
  expect verdict("~, ok 4, back {wrong} 'Dune', {other}") == "back to new1 r:5, left to search r:7"
  expect verdict("~, ok 4, back {wrong} 'Dune', ~, ok 4, back 3, {other}")
    == "back to new1 r:5, left to search r:12"
}

test "finding a wrong way back doesn't clear a doubt about the other faults" {
  erratic = "start 1, up 2 'Ad', up 2, left 1, up 2, up 3 'Search'"
  expect verdict("~, ok 4, back 5 'Dune', {erratic}")
    == "back to new1 r:5, up to ? r:10 r:7, doubt no"
}

test "a title doesn't outweigh later presses that show a wrong move to a third element" {
  expect verdict("~, ok 4, back 5 'Dune', down 5, left 5, up 6, up 7 'Featured'")
    == "back to top1 r:5"
}

test "titles change nothing for a correct app whose films keep their places" {
  set_time_limit(120s)
  (numbering, has_groups) = (each(Numbering.all), each(false, true))
  for seed in 0..100 {
    var rng = random.new(seed)
    var app = television.generate(edit rng, false), tape = Tape {}
    app.numbering = numbering
    if has_groups { app.add_groups() }
    app.repeat_films(edit rng)
    for edit page in app.pages { page.is_rebuilt = true }
    tape.record(edit rng, app, 40, 0.7)

    design = designs.parse("d", app.design_text())
    recordings = record(design, tape.text)
    matched = find_by_numbers(design, recordings)
    expect heed_titles(design, recordings, matched) == matched
  }
}

test "a doubt names the first press that would be a wrong move, not an earlier reused number" {
  expect verdict("~, ok 1 'Play', back 5 'Dune'") == "back to new1 r:5, doubt r:5"
}

const played = "ok 4, ok 5 'Pause'"

test "titles count for a move to a group, with the expected member in the opener's place" {
  expect verdict("~, {played}, back 6 'Alien'", rows) == ""
  expect verdict("~, {played}, back 6 'Dune'", rows) == "back to new1 r:6, doubt r:6"
  expect verdict("~, {played}, back 6 'Dune', left 6", rows) == "back to new1 r:6"
  expect verdict("~, {played}, back 6 'Dune', left 7, left 7", rows) == ""
  expect verdict("start 1, down 2 'Dune', right 3, {played}, back 6 'Dune'", rows) == ""
}

test "a key only sometimes goes wrong if it also went right for the same member" {
  wrong = "~, {played}, back 6 'Dune'"
  expect verdict("{wrong}, ~, {played}, back 6 'Alien'", rows) == "doubt r:6"
  expect verdict("{wrong}, ~, right 7 'Jaws', {played}, back 6 'Jaws'", rows)
    == "back to new1 r:6, doubt r:6"
}
