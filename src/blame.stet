// How much a pairing finds wrong with the app, so that the more believable of two can be reported.
import ./coincidences
import ./design { Design }
import ./findings
import ./focus_map { FocusMap }
import ./pairing { Pairing }
import ./tracing { Cause, Deviations, Trace }

// An app that has this many coincidences is in the habit, so more of them are no surprise.
pub const max_coincidences = 2

pub data Blame {
  weight: Int,  // The faults and the coincidences together.
  coincidences: Int = 0,
  faults: Int,
  extra_stops: Int = 0,

  // There are only wrong moves, but an app that always made them wouldn't have gone this way.
  is_doubtful: Bool = false,
}

pub Blame is Ordered

pub fn of(design: Design, map: FocusMap, pairing: Pairing) -> Blame {
  problems = findings.problems(design, map, pairing)
  (faults, extra_stops) = (problems.size, problems.count(each => each is not :wrong_move(_, _)))
  by_chance = min(coincidences.find(design, map, pairing).size, max_coincidences)
  blame = Blame { weight: faults + by_chance, coincidences: by_chance, faults, extra_stops }
  if faults == 0 or extra_stops > 0 { return blame }
  var trace = Trace(design, map.recordings)
  trace.follow(wrong_moves(design, map, pairing))
  names = map.place_of.map(place => pairing.elements[place])
  Blame { ..blame, is_doubtful: trace.trail.elements != names }
}

// A move to a group is only taken to go wrong for the members that it went wrong for.
fn wrong_moves(design: Design, map: FocusMap, pairing: Pairing) -> Deviations {
  var deviations = Deviations()
  for move in map.moves {
    some(:wrong_move(trial, to)) =
      findings.problem_of(design, map, pairing, move.press) else continue
    cause = Cause { from: :designed(trial.from), key: trial.key, member: move.recall?.member }
    deviations[cause] = :spot(:designed(to))
  }

  deviations
}
