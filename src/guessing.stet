// Follows the recordings on the guess that each way back went where its title says. Unlike the
// searches, this takes any number of wrong ones in its stride, wherever each of them landed.
import ./design { Design, ElementId }
import ./explaining { Explanation }
import ./recordings { Recordings }
import ./tracing { Cause, Deviations, Habits, Spot, Trace }

// It gives up once this many sightings have been traced again.
const max_effort = 10_000_000

// A way back that had a title to go by, and where it was found to lead.
data Outcome { press: Size, cause: Cause, opener: ElementId, landing: Spot }

// Where a way back has always gone: from one opener, or from any if that's none.
type Landings = Map<(Cause, ElementId?), Spot>

// Returns one reading in which the ways back that had no title went wrong as the others did, and
// then one in which they didn't. There are none if the app has to have other deviations than these.
pub fn follow_titles(
  design: Design,
  recordings: Recordings,
  deviations: Deviations,
) -> List<Explanation> {
  for habits in tracing.all_habits {
    var trace = Trace(design, recordings, Habits { ..habits, reorders_rows: false })
    outcomes = follow(edit trace, recordings, deviations, Map()) else continue
    by_titles = Explanation { spots: trace.spots(), cost: 0, habits }
    usual = usual_landings(outcomes)
    trace.rewind(0)
    if usual.is_empty() or follow(edit trace, recordings, deviations, usual) is none {
      return [by_titles]
    }

    return [Explanation { spots: trace.spots(), cost: 0, habits }, by_titles]
  }

  []
}

// At a sighting that doesn't fit, the session's latest guess is taken back.
fn follow(
  edit trace: Trace,
  recordings: Recordings,
  deviations: Deviations,
  usual: Landings,
) -> List<Outcome>? {
  effort_limit = trace.effort + recordings.sightings.size + max_effort
  var guesses = List<(Size, Spot)>(), refuted = Set<(Size, Spot)>(), outcomes = List<Outcome>()
  while not trace.is_complete() {
    if trace.effort > effort_limit { return none }
    press = trace.reach()
    if recordings.sightings[press].key is none { guesses.clear() }
    plain = try trace.next_spot(deviations)
    var next = guess(trace, usual) else plain
    if refuted.has((press, plain)) { next = plain }
    if next != plain { guesses.push((press, plain)) }
    if trace.landing_by_title() is not none and trace.way_back() is some((cause, opener)) {
      outcomes.push(Outcome { press, cause, opener, landing: next })
    }

    if not trace.try_step(next) {
      latest = try guesses.pop()
      refuted.add(latest)
      trace.rewind(latest.0)
      outcomes.truncate(outcomes.partition_point(outcome => outcome.press < latest.0))
    }
  }

  outcomes
}

fn guess(trace: Trace, usual: Landings) -> Spot? {
  (cause, opener) = try trace.way_back()
  if trace.landing_by_title() is some(element) { return :designed(element) }
  usual.get((cause, opener)) else usual.get((cause, none))
}

// Returns the wrong landings that no other outcome contradicts.
fn usual_landings(outcomes: [Outcome]) -> Landings {
  var usual = Landings()
  for outcome in outcomes {
    if outcome.landing == :designed(outcome.opener) { continue }
    for opener in [outcome.opener, none] { usual[(outcome.cause, opener)] = outcome.landing }
  }

  for outcome in outcomes {
    for opener in [outcome.opener, none] {
      way = (outcome.cause, opener)
      if usual.get(way) != outcome.landing { _ = usual.swap_remove(way) }
    }
  }

  usual
}
