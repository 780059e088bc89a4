import ./design as designs
import ./report
import ./samples { cinema, films, names, record, rows, shelf }

fn matched(design_text: Str, text: Str) -> Text {
  design = designs.parse("d", design_text)
  found = find(design, record(design, text))
  names(design, found.pairing)
}

test "a shared dialog without labels is still split by opener after an extra stop" {
  tiles = cinema.replace("b left=a", "b \"Tile\" left=a").replace("c left=b", "c \"Tile\" left=b")
  expect matched(tiles, "start 1, right 9 'Advert', right 2, ok 5, back 2, right 3, ok 5, back 3")
    == "a ? b play c play"
}

test "a wrong landing isn't joined to the right one, just because the same key led to both" {
  recording = "start 1, down 2, left 2, up 1, right 3, left 1, down 2, ok 4, back 5, up 6, start 1, down 2, down 2, right 2, ok 3, back 4, up 5, left 6, left 7, left 7"
  expect matched(films, recording)
    == "featured new1 search play new1 featured featured top3 play top3 new3 new2 new1"
}

table Action {
  start
  up
  down
  left
  right
  ok
  back
}

table Shown | suffix: Str {
  nothing   | ""
  tile      | " 'Tile'"
  page      | " 'B'"
  play      | " 'Play'"
  buy       | " 'Buy'"
  advert    | " 'Advert'"
}

table Sample   | design: Str {
  plain        | shelf
  with_dialogs | cinema
  with_groups  | rows
}

type Number = Int where 1 <= it <= 6

test "whatever was recorded, labels and numbers are never contradicted" (
  steps: List<(Action, Number, Shown)>,
  sample: Sample,
) {
  set_time_limit(120s)
  design = designs.parse("d", sample.design)
  var text = "start 1"
  for (action, number, shown) in steps {
    // A session is refused if its `start` line has a label that isn't home's.
    text.add(", {action.name} {number}{if action is :start { "" } else { shown.suffix }}")
  }

  found = find(design, record(design, text))
  (map, pairing) = (found.map, found.pairing)
  for at, place in map.place_of {
    label = map.recordings.stop_at(at).label
    expect label is none or label == map.places[place].label
    expect pairing.elements[place].map(element => design.can_show(element, label, may_borrow: true))
      != false
    if pairing.elements[place] is some(element) and design.is_in_dialog(element) {
      expect map.places[place].opener is not none
    }

    if map.recordings.sightings[at].key is none {
      expect pairing.elements[place] == home
    } else if map.recordings.changes_number(at) {
      before = map.place_of[at - 1]
      expect before != place
      expect pairing.elements[place] is none or pairing.elements[place] != pairing.elements[before]
    }
  }

  _ = report.make(design, found)
}

test "a borrowed label doesn't join a dialog that two elements opened" {
  design = "screen s\n a \"A\" right=b ok=c\n b ok=c\ndialog d\n c back=opener"
  expect matched(design, "start 1, right 2, ok 3 'A', back 2, start 1, ok 3 'A', back 1")
    == "a b c c"
}
