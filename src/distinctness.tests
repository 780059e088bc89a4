import ./design as designs { ElementId, GroupId }
import ./samples { record, shelf }

// `members` has the member that's expected at some of the sightings.
fn accepts(text: Str, place_of: [Int], members: [(Size, Size)] = []) -> Bool {
  var recalls: List<Recall?> = List.filled(place_of.size, none)
  for (at, member) in members {
    recalls[at] = Recall { group: GroupId(0), member: ElementId(member) }
  }

  sightings = record(designs.parse("d", shelf), text).sightings
  check(sightings, recalls, place_of.map(place => PlaceId(place)))
}

test "two stops can share a place only if a key leads to the same place from both" {
  recording = "start 1, down 2, start 1, down 2"
  expect accepts(recording, [0, 1, 0, 1]) and accepts(recording, [0, 1, 2, 3])
  expect not accepts(recording, [0, 1, 0, 2])
}

test "a key can lead to several places from one stop" {
  expect accepts("start 1, down 2, up 1, down 3", [0, 1, 0, 2])
}

test "presses are compared only if they expected the same member" {
  recording = "start 1, down 2, start 1, down 2"
  expect accepts(recording, [0, 1, 0, 2], members: [(1, 1), (3, 2)])
  expect not accepts(recording, [0, 1, 0, 2], members: [(1, 2), (3, 2)])
}
