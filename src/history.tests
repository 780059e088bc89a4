import ./design as designs
import ./samples { rows }

// Returns the member of each group after these sightings. Each is a key or `start`, and then an
// element, or `?` for an extra stop.
fn remembered(sightings: Str) -> Text {
  design = designs.parse("d", "{rows}\ndialog more\n buy back=opener")
  var history = History(design)
  history.push(none, home)
  for sighting in sightings.split_text(", ") {
    (key, some(name)) = sighting.cut(' ') else panic("it has two words")
    element = design.elements.find_where(each => each.name == name)
    history.push(design.find_key(key), element.map(at => ElementId(at)))
  }

  members = List.filled_by(design.groups.size, group => {
    history.member(GroupId(group), history.moments.size - 1)
  })

  members.map(member => design.elements[member].name).join(" ")
}

test "a group remembers its latest member, however the highlight got there" {
  expect remembered("up featured") == "new1 top1 new1 play"
  expect remembered("left new3, ok top2, up search") == "new3 top2 top2 play"
}

test "each session starts with nothing remembered" {
  expect remembered("left new3, ok like, start featured") == "new1 top1 new1 play"
}

test "a screen's groups remember while it's left, and a dialog's only while it's open" {
  expect remembered("left new3, ok like, ok pause") == "new3 top1 new3 play"
  expect remembered("left new3, ok like, ok buy") == "new3 top1 new3 like"
  expect remembered("left new3, ok like, ok buy, up cast") == "new3 top1 new3 like"
  expect remembered("left new3, ok like, back new3, ok cast") == "new3 top1 new3 play"
  expect remembered("left new3, ok buy, ok like, ok buy, ok cast") == "new3 top1 new3 play"
}

test "an extra stop changes nothing, though the way back that led to it closed its dialog" {
  expect remembered("left new3, ok like, down ?, back ?, down cast") == "new3 top1 new3 like"
  expect remembered("left new3, ok like, back ?, ok cast") == "new3 top1 new3 play"
}
