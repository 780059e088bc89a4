// Looks for the simplest deviations from the design that account for every sighting.
//
// Refining judges a name by the moves next to it. But when a screen is renumbered, what shows where
// a wrong move landed may come many presses later. So this supposes a deviation, and follows the
// recordings from there to see how far it gets.
import ./design { Design, ElementId }
import ./recordings { Recordings }
import ./tracing { Cause, Deviations, Spot, Trace }

// An extra stop costs less than a wrong move until a key is pressed on it, and more from then on.
// Leaving one for some unrelated element is nearly as unlikely as a wrong move.
const wrong_move = 10
const extra_stop = 9
const designed_label_on_extra = 6
const another_way_to_extra = 5
const likely_key_on_extra = 2
const other_key_on_extra = 9

// A theory is given up once this many others have got as far at no greater cost.
const beam_width = 16

// Where a key might have led, and what it costs to believe that.
data Outcome { spot: Spot, cost: Int }

data Theory {
  deviations: Deviations = Map(),
  costs: Map<Cause, Int> = Map(),
  cost: Int = 0,    // The sum of those.
  reach: Size = 0,  // How many sightings it accounts for.
  serial: Int = 0,  // Between equals, the one that was made first is preferred.
}

fn Theory.suppose(edit self, cause: Cause, outcome: Outcome) {
  @cost += outcome.cost - (@costs.get(cause) else 0)
  @costs[cause] = outcome.cost
  @deviations[cause] = outcome.spot
}

// The cheapest theory is extended first, and then the one that gets furthest.
fn is_before(a: Theory, b: Theory) -> Bool {
  (a.cost, -a.reach, a.serial) < (b.cost, -b.reach, b.serial)
}

type Search {
  design: read Design,
  recordings: read Recordings,
  trace: Trace,
  queue: Heap<Theory> = Heap(),
  theories_made: Int = 0,
  furthest: List<Theory> = [],  // Of those that have been extended, with the furthest first.
  best: Theory? = none,         // The cheapest that accounts for everything.
}

// Returns the element of each sighting, or none if no explanation was found.
pub fn explain(design: Design, recordings: Recordings) -> List<ElementId?>? {
  var search = Search { design, recordings, trace: Trace(design, recordings) }
  search.retrace(Theory {})
  search.offer(Theory {})
  while search.queue.pop(is_before) is some(theory) {
    if search.admit(theory) { search.extend(theory) }
  }

  best = try search.best
  search.retrace(best)
  search.trace.trail.elements
}

fn Search.retrace(edit self, theory: Theory) {
  @trace.rewind(0)
  @trace.follow(theory.deviations)
}

fn Search.could_improve(self, cost: Int) -> Bool { @best.map(best => cost < best.cost) else true }

// Keeps the theory that has just been traced.
fn Search.offer(edit self, take theory: Theory) {
  if not @could_improve(theory.cost) { return }
  theory.reach = @trace.reach()
  theory.serial = @theories_made
  @theories_made += 1
  if @trace.is_complete() { @best = theory } else { @queue.push(theory, is_before) }
}

// Says whether the theory is worth extending, and if so remembers it.
fn Search.admit(edit self, theory: Theory) -> Bool {
  rank = @furthest.partition_point(other => other.reach >= theory.reach)
  if rank == beam_width
      or not @could_improve(theory.cost)
      or @furthest.any(other => other.deviations == theory.deviations) {
    return false
  }

  @furthest.insert(rank, theory)
  @furthest.truncate(beam_width)
  true
}

// Offers each theory that gets further than this one by adding or changing one deviation.
fn Search.extend(edit self, theory: Theory) {
  @retrace(theory)
  for (cause, first_press) in reverse @suspects() {
    @trace.rewind(first_press)
    var changed = copy theory
    for outcome in @outcomes(theory, cause) {
      changed.suppose(cause, outcome)
      if not @could_improve(changed.cost) { continue }
      @trace.rewind(first_press)
      @trace.follow(changed.deviations)
      if @open_question(changed) is not none {
        answered = @answer_questions(changed)
        if @trace.reach() > theory.reach { @offer(answered) }
      } else if @trace.reach() > theory.reach {
        @offer(changed)
      }
    }
  }
}

// Returns the keys that led up to the sighting that doesn't fit. Each comes with the first time
// that it was pressed, which may be in an earlier session, and they're in that order.
fn Search.suspects(self) -> List<(Cause, Size)> {
  var unplaced = Set<Cause>()
  for press in reverse 0..=@trace.reach() { unplaced.add(@trace.cause_of(press) else break) }

  var suspects = List<(Cause, Size)>()
  for press in 0..=@trace.reach() {
    cause = @trace.cause_of(press) else continue
    if unplaced.swap_remove(cause) { suspects.push((cause, press)) }
  }

  suspects
}

// Returns what the next sighting could be.
fn Search.outcomes(self, theory: Theory, cause: Cause) -> List<Outcome> {
  way_out = if cause.from is :extra(_) { @trace.way_out() } else { none }
  var spots = List<Spot>(), outcomes = List<Outcome>()
  if @trace.known_spot() is some(known) {
    spots.push(known)
  } else {
    for element: ElementId, _ in @design.elements { spots.push(:designed(element)) }
    for _, spot in theory.deviations {
      if spot is :extra(_) { spots.push_unique(spot) }
    }

    stop = @recordings.sightings[@trace.reach()].stop
    has_designed_label =
      @recordings.stops[stop].label is some(label) and not @design.with_label(label).is_empty()
    cost = extra_stop + if has_designed_label { designed_label_on_extra } else { 0 }
    spots.retain(spot => spot != :extra(stop))
    outcomes.push(Outcome { spot: :extra(stop), cost })
  }

  for spot in spots {
    if not @trace.fits(spot) { continue }
    cost = match cause.from {
      :designed(_) => if spot is :designed(_) { wrong_move } else { another_way_to_extra }
      :extra(_) if spot == way_out or spot == cause.from => likely_key_on_extra
      :extra(_) => other_key_on_extra
    }

    outcomes.push(Outcome { spot, cost })
  }

  outcomes
}

// Returns the key that the trace has stopped at, if that's just because it's new to an extra stop.
fn Search.open_question(self, theory: Theory) -> Cause? {
  if @trace.is_complete() { return none }
  cause = try @trace.cause_of(@trace.reach())
  if cause.from is :extra(_) and not theory.deviations.has(cause) { cause } else { none }
}

// Takes each such key to lead wherever gets furthest, and traces on from there.
fn Search.answer_questions(edit self, take theory: Theory) -> Theory {
  while @could_improve(theory.cost) and @open_question(theory) is some(cause) {
    press = @trace.reach()
    var best: Outcome? = none, best_rank = (press, 0)
    for outcome in @outcomes(theory, cause) {
      theory.suppose(cause, outcome)
      @trace.follow(theory.deviations)
      rank = (@trace.reach(), -outcome.cost)
      if rank > best_rank { (best, best_rank) = (outcome, rank) }
      @trace.rewind(press)
    }

    theory.suppose(cause, best else break)
    @trace.follow(theory.deviations)
  }

  theory
}
