// Builds the recorded map and pairs it with the design. Each job needs the other's answer, since
// it takes a pairing to see where a screen was rebuilt or a dialog opened. So both are done twice.
// If that finds faults, simpler explanations are then looked for in the recordings themselves.
// Titles are looked at last (returning.stet).
part returning

import ./blame { Blame }
import ./coincidences
import ./design { Design, ElementId, GroupId, home }
import ./explaining { Explanation, Forgetting }
import ./findings
import ./focus_map { FocusMap }
import ./guessing
import ./namesakes
import ./pairing { Pairing }
import ./recordings { Recordings }
import ./refining
import ./spreading
import ./steadiness
import ./titles { WayBack }
import ./tracing { Cause, Deviations, Habits, Spot, Trace }
import ./visits

pub data Match {
  map: FocusMap,
  pairing: Pairing,
  doubt: Doubt? = none,

  // If a faulty app may have reused its numbers, only the names say which lines are of one element.
  // They may be wrong, so a route mustn't take a shortcut through the map.
  allows_shortcuts: Bool = true,

  // These groups remember, but not for as long as they should. So a route that sets one up as it's
  // designed may not do so on the app.
  fickle_groups: List<GroupId> = [],
}

// Returns the element of each sighting.
fn Match.names(self) -> List<ElementId?> { @map.place_of.map(place => @pairing.elements[place]) }

// Returns the first press that's a wrong move.
fn Match.first_wrong_move(self, design: Design) -> Size? {
  findings.first_wrong_move(design, @map, @pairing)
}

// A reason not to trust the pairing, which the report has to give.
pub type Doubt =
  | ambiguous(press: Size)  // This is the first that may be a wrong move, or else a coincidence.
  | unexplained             // No app was found that could have made the recordings.

// A survey seldom improves on an explanation that has no more faults than this.
const faults_without_survey = 2

// A match, and how much it finds wrong.
data Candidate { matched: Match, blame: Blame }

fn Candidate.new(design: Design, take matched: Match) -> Candidate {
  Candidate { blame: blame.of(design, matched.map, matched.pairing), matched }
}

fn Candidate.explained(
  design: Design,
  recordings: Recordings,
  explanation: Explanation,
) -> Candidate {
  if not explanation.habits.reuses_numbers {
    return Candidate(design, pair_as(design, recordings, explanation.elements()))
  }

  Candidate(design, Match {
    ..adopt(design, recordings, explanation.spots),
    allows_shortcuts: false,
  })
}

// If home's number goes to another element, it takes home's label to tell which lines are whose. So
// that's supposed on each `start` line, if it changes what's found.
pub fn find(design: Design, recordings: Recordings) -> Match {
  if not recordings.obscures_home(design) { return find_as_recorded(design, recordings) }
  label = design.elements[home].label else return find_as_recorded(design, recordings)
  labeled = recordings.with_start_label(label)
  matched = find_as_recorded(design, recordings)
  faults = findings.problems(design, matched.map, matched.pairing).size
  if faults == 0 and could_follow(design, labeled) { return matched }

  other = find_as_recorded(design, labeled)
  is_alike = other.names() == matched.names()
    and findings.problems(design, other.map, other.pairing).size == faults
  if is_alike { matched } else { other }
}

fn find_as_recorded(design: Design, recordings: Recordings) -> Match {
  heed_titles(design, recordings, find_by_numbers(design, recordings))
}

fn find_by_numbers(design: Design, recordings: Recordings, may_forget: Bool = true) -> Match {
  // Looking for faults in such numbers could take minutes, and find none that could be believed.
  reuses_numbers = coincidences.is_reuse_evident(recordings)
  if reuses_numbers and follow_design(design, recordings) is some(correct) { return correct }

  // The other searches would take long over so many wrong moves, and find nothing as simple.
  forgetful = if may_forget { blame_memory(design, recordings) } else { none }
  if forgetful is some(found) and found.shows_forgetting() and found.matched.doubt is none {
    return found.matched
  }

  refined = Candidate(design, refine_twice(design, recordings))
  if refined.blame.faults == 0 and walk(design, recordings, Habits {}) is not none {
    return refined.matched
  }

  if follow_design(design, recordings) is some(as_designed) {
    return settle(
      design,
      as_designed,
      wrong_moves_alone(design, recordings, refined) else return as_designed,
    )
  }

  var simplest = simplify(design, recordings, refined, forgetful)

  // Where labels name every line, numbers that are reused can only mislead. Others may still show
  // that an extra stop has a designed label.
  if follow_labels(design, simplest.matched.map.recordings) is some(labeled)
      and (labeled.blame.coincidences > 0 or labeled.blame < simplest.blame) {
    simplest = labeled
  } else if reuses_numbers {
    simplest.matched.allows_shortcuts = false
  }

  without_namesakes(design, simplest)
}

// Makes extra stops of those that only have an element's label, if that blames less.
fn without_namesakes(design: Design, take candidate: Candidate) -> Match {
  (map, pairing) = (candidate.matched.map, candidate.matched.pairing)
  strangers = namesakes.find(design, map, pairing)
  if strangers.is_empty() { return candidate.matched }

  names = List.filled_by(map.place_of.size, at => {
    is_stranger = strangers.has(map.recordings.sightings[at].stop)
    if is_stranger { none } else { pairing.elements[map.place_of[at]] }
  })

  var other = Candidate(design, pair_as(design, map.recordings, names))
  other.matched.doubt = candidate.matched.doubt
  other.matched.allows_shortcuts = candidate.matched.allows_shortcuts
  if other.blame < candidate.blame { other.matched } else { candidate.matched }
}

// Returns none if no app that follows the design could have made the recordings.
fn follow_design(design: Design, recordings: Recordings) -> Match? {
  for habits in tracing.all_habits {
    if walk(design, recordings, habits) is some(spots) { return adopt(design, recordings, spots) }
  }

  none
}

fn could_follow(design: Design, recordings: Recordings) -> Bool {
  tracing.all_habits.any(habits => walk(design, recordings, habits) is not none)
}

// Returns where the design has each key lead, unless the numbers and labels rule that out.
fn walk(design: Design, recordings: Recordings, habits: Habits) -> List<Spot>? {
  var trace = Trace(design, recordings, habits)
  trace.follow(Map())
  if trace.is_complete() { trace.spots() } else { none }
}

// Names each line by its label alone. Returns none if a line has none, or one that several may
// show.
fn follow_labels(design: Design, recordings: Recordings) -> Candidate? {
  has_any_text = design.elements.any(element => element.label is none)
  var spots = List<Spot>()
  for at, sighting in recordings.sightings {
    spot: Spot = match design.with_label(try recordings.label_at(at)) {
      [only] => :designed(only)
      [] if not has_any_text => :extra(sighting.stop)
      else => return none
    }

    if sighting.key is none and spot != :designed(home) { return none }
    spots.push(spot)
  }

  Candidate(design, adopt(design, recordings, spots))
}

// Returns the candidate that blames least, of those that have wrong moves and no extra stops.
fn wrong_moves_alone(
  design: Design,
  recordings: Recordings,
  take refined: Candidate,
) -> Candidate? {
  explained = explaining.explain(design, recordings, refined.blame.weight)
    .map(found => Candidate(design, pair_as(design, recordings, found.elements())))

  var candidates: List<Candidate> = [refined]
  if take explained is some(other) { candidates.push(other) }
  candidates.retain(each => each.blame.faults > 0 and each.blame.extra_stops == 0)
  candidates.swap_remove(try candidates.find_min_by(each => each.blame))
}

// A dialog that returns to the wrong tile can leave the very recording that a correct app would, if
// that gave the tile's number to another. So can a wrong move to the Search button, if a film is
// called "Search". The design is believed unless the faults are wrong moves that happened every
// time, and are no more than the coincidences that they do away with.
fn settle(design: Design, take as_designed: Match, take rival: Candidate) -> Match {
  (faulty, blamed) = (rival.matched, rival.blame)
  needed = coincidences.find(design, as_designed.map, as_designed.pairing)
  remaining = coincidences.find(design, faulty.map, faulty.pairing)
  if blamed.faults + remaining.size > needed.size { return as_designed }
  in_doubt(design, as_designed, faulty)
}

// Chooses between two matches that the recordings can't tell apart.
fn in_doubt(design: Design, take milder: Match, take faulty: Match) -> Match {
  first = faulty.first_wrong_move(design) else panic("it takes a wrong move to doubt the design")
  is_steady = steadiness.find(design, faulty.map, faulty.pairing).is_all_steady()
  var chosen = if is_steady { faulty } else { milder }
  chosen.doubt = :ambiguous(min(first, chosen.first_wrong_move(design) else first))
  chosen.allows_shortcuts = false
  chosen
}

// Makes the map and the pairing in which each sighting is of its spot, whatever its number.
fn adopt(design: Design, recordings: Recordings, spots: [Spot]) -> Match {
  pair_as(design, recordings.separated(spots), spots.map(spot => spot.element()))
}

fn pair_as(design: Design, take recordings: Recordings, elements: [ElementId?]) -> Match {
  map = focus_map.build(design, recordings, elements, is_certain: true)
  pairing = carry_over(design, map, elements, may_borrow: true)
  matched = Match { map, pairing: refining.without_rivals(design, map, pairing) }
  if design.groups.is_empty() { return matched }

  // If a name didn't fit, a group may remember another member than the map says. This ends, since
  // from now on each place has one name, which it can only lose.
  (paired, names) = (matched.map.recordings, matched.names())
  if visits.recalls(design, paired, names) == matched.map.recalls { return matched }
  adopt(design, paired, spots_of(paired, names))
}

fn spots_of(recordings: Recordings, names: [ElementId?]) -> List<Spot> {
  List.filled_by(names.size, at => {
    Spot.designed(names[at] else return Spot.extra(recordings.sightings[at].stop))
  })
}

// Returns the candidate that blames least, out of this one and those that the searches find.
fn simplify(
  design: Design,
  recordings: Recordings,
  take refined: Candidate,
  take forgetful: Candidate?,
) -> Candidate {
  // Nothing is simpler than one wrong move that accounts for everything.
  if refined.blame <= (Blame { weight: 1, faults: 1 }) { return refined }

  var best = refined
  best.doubt_unless(best.blame.extra_stops == 0 and not best.blame.is_doubtful)
  if take forgetful is some(other) and other.blame < best.blame { best = other }
  explanation = explaining.explain(design, recordings, best.blame.weight)
  if explanation is some(found) { best.consider(design, recordings, found) }

  is_simple = best.blame.weight <= faults_without_survey and best.matched.doubt is none
  if not is_simple and explaining.survey(design, recordings) is some(survey) {
    if survey.beats(explanation) { best.consider(design, recordings, survey) }
    if survey.habits.reuses_numbers { best.matched.allows_shortcuts = false }
  }

  best
}

// Matches the recordings with an app in which some groups forget. Each such group weighs as one
// fault, however many keys lead to it. Returns none if that's no simpler than its wrong moves.
fn blame_memory(design: Design, recordings: Recordings) -> Candidate? {
  if design.groups.is_empty() or could_follow(design, recordings) { return none }
  Forgetting { app, groups, .. } = try explaining.find_forgetting(design, recordings)
  by_numbers = find_by_numbers(app, recordings, may_forget: false)
  rest = Candidate(app, heed_titles(app, recordings, by_numbers))

  var found = Candidate(design, pair_as(design, rest.matched.map.recordings, rest.matched.names()))
  weight = groups.size + rest.blame.weight
  if weight >= found.blame.weight { return none }
  found.blame.weight = weight
  found.matched.allows_shortcuts = rest.matched.allows_shortcuts
  found.doubt_unless(rest.matched.doubt != :unexplained)
  if found.shows_forgetting() {
    found.matched.fickle_groups =
      groups.filter(id => app.groups[id].retention is :visit | :while_open | :session)
  }

  found
}

// Says whether forgetting accounts for so many wrong moves that it can't be chance.
fn Candidate.shows_forgetting(self) -> Bool {
  @blame.faults + @blame.coincidences > @blame.weight + faults_without_survey
}

fn Candidate.doubt_unless(edit self, is_explained: Bool) {
  @matched.doubt = if is_explained { none } else { :unexplained }
}

// Takes the explanation's names if they blame less. If they don't, but it's complete, it still
// shows that the faults aren't too many.
fn Candidate.consider(edit self, design: Design, recordings: Recordings, explanation: Explanation) {
  other = Candidate.explained(design, recordings, explanation)
  is_better = other.blame < @blame
  if is_better { self = other }
  if is_better or explanation.is_complete { @doubt_unless(explanation.is_complete) }
}

fn refine_twice(design: Design, take recordings: Recordings) -> Match {
  draft = focus_map.build(design, recordings)
  drafted = refining.refine(design, draft, spreading.spread(design, draft))
  elements = draft.place_of.map(place => drafted.elements[place])

  map = focus_map.build(design, draft.recordings, elements)
  pairing = refining.refine(design, map, carry_over(design, map, elements))
  names = map.place_of.map(place => pairing.elements[place])
  if design.groups.is_empty() and keeps_openers(design, map, names) {
    return Match { map, pairing }
  }

  pair_as(design, map.recordings, names)
}

// A map's openers come from the names that it was built with. If those have changed since, a way
// back could be judged against the wrong element, or not at all. The same goes for what its
// groups remember, so a map that has any is always built again.
fn keeps_openers(design: Design, map: FocusMap, names: [ElementId?]) -> Bool {
  for at, visit in visits.find(design, map.recordings, names) {
    opener = visit.opener.map(opened_at => map.place_of[opened_at])
    if names[at] is not none and opener != map.places[map.place_of[at]].opener { return false }
  }

  true
}

// Gives each place the element that its first sighting had, if that still fits.
fn carry_over(
  design: Design,
  map: FocusMap,
  elements: [ElementId?],
  may_borrow: Bool = false,
) -> Pairing {
  var pairing = Pairing(map)
  for start in map.starts { pairing.assign(map, start, home) }
  for at, place in map.place_of {
    element = elements[at] else continue
    if pairing.elements[place] is none
        and design.can_show(element, map.places[place].label, may_borrow) {
      pairing.assign(map, place, element)
    }
  }

  pairing
}
