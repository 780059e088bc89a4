import ./design as designs
import ./matching
import ./report
import ./samples { record, rows }

// Lists each group that seems to differ from the design, and for how long it remembers.
fn retentions(text: Str) -> Text {
  design = designs.parse("d", rows)
  found = find_forgetting(design, record(design, text)) else return ""
  found.groups
    .map(id => "{found.app.groups[id].name} {found.app.groups[id].retention.name}")
    .join(", ")
}

const on_new2 = "start 1, down 2, right 3"

test "a row that remembers, or one wrong move, isn't taken for forgetting" {
  expect retentions("{on_new2}, up 1, down 3") == ""
  expect retentions("{on_new2}, right 3") == ""
}

test "a row may forget at once, under a dialog, or on another screen" {
  expect retentions("{on_new2}, up 1, down 2") == "new not_at_all"
  kept = "{on_new2}, up 1, down 3"
  expect retentions("{kept}, down 4, ok 5, back 4, up 2") == "new visit"
  expect retentions("{kept}, down 4, ok 5, back 4, up 3, down 4, ok 5, ok 6, back 4, up 2")
    == "new while_open"
}

test "a dialog may remember after it has closed" {
  expect retentions("{on_new2}, ok 5 'Play', right 6 'Like', back 3, ok 6") == "buttons session"
}

test "if a dialog does that for several tiles, each fault says how to replay its session" {
  design = designs.parse("d", rows)
  again = "ok 6 'Like', back"
  text = "{on_new2}, ok 5 'Play', right 6 'Like', back 3, {again} 3, right 4, {again} 4, down 7, {again} 7, right 8, {again} 8"
  found = report.make(design, matching.find(design, record(design, text)))
  expect found.wrong_moves.map(fault => fault.from.name) == ["new2", "new3", "top1", "top2"]
  expect found.wrong_moves.all(fault => fault.replay is not none) and found.doubt is none
}

test "a row may be entered straight below the tile that was left" {
  expect retentions("{on_new2}, down 4, right 4, left 5, left 5") == "top same_position"
}
