import ./design as designs
import ./samples { record, shelf }

fn accepts(text: Str, place_of: [Int]) -> Bool {
  check(record(designs.parse("d", shelf), text).sightings, place_of.map(place => PlaceId(place)))
}

test "two stops can share a place only if a key leads to the same place from both" {
  recording = "start 1, down 2, start 1, down 2"
  expect accepts(recording, [0, 1, 0, 1]) and accepts(recording, [0, 1, 2, 3])
  expect not accepts(recording, [0, 1, 0, 2])
}

test "a key can lead to several places from one stop" {
  expect accepts("start 1, down 2, up 1, down 3", [0, 1, 0, 2])
}
