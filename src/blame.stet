// How much a pairing finds wrong with the app, so that the more believable of two can be reported.
import ./coincidences
import ./design { Design }
import ./findings
import ./focus_map { FocusMap }
import ./pairing { Pairing }
import ./tracing { Cause, Deviations, Trace }

// An app that has this many coincidences is in the habit, so more of them are no surprise.
pub const max_coincidences = 2

pub data Blame {
  weight: Int,  // The faults and the coincidences together.
  coincidences: Int = 0,
  faults: Int,
  extra_stops: Int = 0,

  // There are only wrong moves, but an app that always made them wouldn't have gone this way.
  is_doubtful: Bool = false,
}

pub Blame is Ordered

pub fn of(design: Design, map: FocusMap, pairing: Pairing) -> Blame {
  var wrong_moves = Deviations(), faults = 0, extra_stops = 0
  for problem in findings.problems(design, map, pairing) {
    faults += 1
    if problem is :wrong_move(trial, to) {
      wrong_moves[Cause { from: :designed(trial.from), key: trial.key }] = :designed(to)
    } else {
      extra_stops += 1
    }
  }

  by_chance = min(coincidences.find(design, map, pairing).size, max_coincidences)
  blame = Blame { weight: faults + by_chance, coincidences: by_chance, faults, extra_stops }
  if faults == 0 or extra_stops > 0 { return blame }
  var trace = Trace(design, map.recordings)
  trace.follow(wrong_moves)
  names = map.place_of.map(place => pairing.elements[place])
  Blame { ..blame, is_doubtful: trace.trail.elements != names }
}
