import ./design as designs
import ./focus_map
import ./samples { cinema, record, shelf }
import ./spreading

// Returns a line for each fault: what it is, how many presses showed it, and its keys.
fn faults_in(design_text: Str, text: Str) -> List<Text> {
  design = designs.parse("d", design_text)
  map = focus_map.build(design, record(design, text))
  pairing = spreading.spread(design, map)
  faults(design, pairing, routes.find(design, map, pairing, _ => true)).map(fault => {
    what = match fault.problem {
      :wrong_move(trial, to) => "{design.elements[trial.from].name} to {design.elements[to].name}"
      :extra_stop(trial, _) => "{design.elements[trial.from].name} to extra"
      :further_stop(_) => "further"
    }

    keys = fault.route.map(press => design.keys[map.recordings.key_of(press)])
    "{what} x{fault.presses.size}: {keys.join(" ")}"
  })
}

fn faults_on_shelf(text: Str) -> List<Text> { faults_in(shelf, text) }

test "moves that follow the design aren't faults" {
  expect faults_on_shelf("start 1, up 1, down 2, right 3, ok 4 'B', back 3, left 2") == []
}

test "a key that does nothing, or goes elsewhere, is a wrong move" {
  expect faults_on_shelf("start 1, down 2, right 2, left 1")
    == ["a to a x1: down right", "a to menu x1: down left"]
}

test "a fault that several sessions show is reported once, with the shortest keys" {
  expect faults_on_shelf("start 1, down 2, right 3, ok 4 'B', back 4, start 1, left 2 'B', back 2")
    == ["page_b to page_b x2: left back", "menu to page_b x1: left"]
}

test "each extra stop is reported, and the keys on it aren't judged" {
  expect faults_on_shelf("start 1, ok 2 'Buy', up 2, right 3 'Later', left 2, back 1")
    == ["menu to extra x1: ok", "further x1: ok right"]
}

test "a key is untested until it's tried on that very element" {
  design = designs.parse("d", "keys left right\nscreen s\n a right=b\n b left=a right=c\n c")
  map = focus_map.build(design, record(design, "start 1, right 2, left 2"))
  expect untested(design, map, spreading.spread(design, map))
      .map(trial => "{design.elements[trial.from].name} {design.keys[trial.key]}")
    == ["a left", "b right", "c left", "c right"]
}

test "a dialog returns to each of its openers, whether it keeps its numbers or gets new ones" {
  expect faults_in(cinema, "start 1, ok 5, back 1, right 2, ok 5, back 2, left 1, ok 5, back 1")
    == []
  expect faults_in(cinema, "start 1, ok 5, back 1, right 2, ok 6, back 2, ok 7, back 2") == []
  expect faults_in(cinema, "start 1, ok 5, back 11, right 12, ok 5, back 22, left 21") == []
}

test "a wrong way out of a shared dialog is reproduced from the tile that showed it" {
  expect faults_in(cinema, "start 1, ok 5, back 1, right 2, right 3, ok 5, back 1")
    == ["play to a x1: right right ok back"]
}

test "a route doesn't go into a shared dialog from one tile and come out at another" {
  expect faults_in(cinema, "start 1, ok 5, back 1, right 2, right 3, ok 5, back 3, left 3")
    == ["c to c x1: right right left"]
}

test "a dialog that an extra stop opened isn't blamed for returning to it" {
  expect faults_in(cinema, "start 1, ok 2 'Advert', ok 5 'Play', back 2") == ["a to extra x1: ok"]
}

test "an extra stop in a shared dialog isn't a way from one opener to another" {
  recording = "start 1, ok 5, right 6 'Advert', left 5, back 1, right 2, right 3, ok 5, right 6, right 7 'Buy', back 1"
  expect faults_in(cinema, recording)
    == ["play to extra x2: ok right", "buy to a x1: right right ok right right back"]
}

test "an element whose text changes under the highlight has stayed put" {
  expect faults_in(cinema, "start 1 'Sound on', up 1 'Sound off', up 1 'Sound on', right 2") == []
}

test "coming back to an extra stop that has been renumbered isn't another fault" {
  design = cinema.replace("b left=a", "b 'B' left=a").replace("'", "\"")
  expect faults_in(design, "start 1, right 2 'Advert', ok 5 'Play', back 3")
    == ["a to extra x1: right"]
  expect faults_in(design, "start 1, right 2 'Advert', ok 5 'Play', back 3 'Offer'")
    == ["a to extra x1: right", "further x1: right ok back"]
}
