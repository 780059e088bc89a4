// Looks for the simplest deviations from the design that account for every sighting.
//
// Refining judges a name by the moves next to it. But when a screen is renumbered, what shows where
// a wrong move landed may come many presses later. So this supposes a deviation, and follows the
// recordings from there to see how far it gets.
part forgetting, surveying

import ./coincidences
import ./design { Design, ElementId, GroupId, KeyId, Retention, home }
import ./recordings { Recordings }
import ./tracing { Cause, Deviations, Habits, Lead, Spot, Trace }

// An extra stop costs less than a wrong move until a key is pressed on it, and more from then on.
// Leaving one for some unrelated element is nearly as unlikely as a wrong move.
const wrong_move = 10
const extra_stop = 9
const designed_label_on_extra = 6
const another_way_to_extra = 5
const likely_key_on_extra = 2
const other_key_on_extra = 9
const lapse = 5           // This is added if a key did something at just one press.
const by_memory = 1       // This is added if what a key does depends on what a group remembers.
const dearest_fault = 30  // That's about an extra stop on which every key was pressed.

// The search makes several passes. The quick ones come first, so that their answers cut the others
// short. In each:
// - a theory is given up once `width` others have got as far at no greater cost;
// - the last `lapses` presses before a sighting that doesn't fit are each suspected of a lapse;
// - no more than about `effort` sightings are traced, since a very erratic app could take hours.
// A survey (surveying.stet) keeps no queue of theories, so only its effort matters.
table Pass           | width: Size | lapses: Size | effort: Int {
  narrow             | 1           | 0            | 100_000_000
  narrow_with_lapses | 1           | 100          | 6_000_000
  wide               | 32          | 0            | 12_000_000
  wide_with_lapses   | 16          | 100          | 4_000_000
  survey             | 0           | 0            | 60_000_000
}

// Where a key might have led, and what it costs to believe that.
// If it led to a group, `spot` is the member that was then remembered.
data Outcome { spot: Spot, cost: Int, group: GroupId? = none }

fn Outcome.lead(self) -> Lead { :group(@group else return :spot(@spot)) }

data Theory {
  habits: Habits = Habits {},
  deviations: Deviations = Map(),
  costs: Map<Cause, Int> = Map(),
  cost: Int = 0,    // The sum of those.
  reach: Size = 0,  // How many sightings it accounts for.
  serial: Int = 0,  // Between equals, the one that was made first is preferred.
}

fn Theory.suppose(edit self, cause: Cause, outcome: Outcome) {
  @cost += outcome.cost - (@costs.get(cause) else 0)
  @costs[cause] = outcome.cost
  @deviations[cause] = outcome.lead()
}

// The cheapest theory is extended first, and then the one that gets furthest.
fn is_before(a: Theory, b: Theory) -> Bool {
  (a.cost, -a.reach, a.serial) < (b.cost, -b.reach, b.serial)
}

type Search {
  design: read Design,
  recordings: read Recordings,
  groups: List<GroupId>,  // Those that a faulty key may lead to.
  trace: Trace,
  cost_to_beat: Int,
  pass: Pass = :narrow,
  queue: Heap<Theory> = Heap(),
  theories_made: Int = 0,
  furthest: List<Theory> = [],  // Of those that have been extended, with the furthest first.
  best: Theory? = none,         // The cheapest that accounts for everything.
}

// What each sighting is, and what it costs to believe that.
pub data Explanation {
  spots: List<Spot>,
  cost: Int,
  habits: Habits = Habits {},
  is_complete: Bool = true,  // Otherwise there are sightings that nothing accounts for.
}

pub fn Explanation.elements(self) -> List<ElementId?> { @spots.map(spot => spot.element()) }

// The costs are rough, so a small saving is no reason to change the answer.
pub fn Explanation.beats(self, earlier: Explanation?) -> Bool {
  @cost + lapse <= (earlier else return true).cost
}

// `faults` is how many another explanation has, since there's no use in one that has more.
pub fn explain(
  design: Design,
  recordings: Recordings,
  faults: Int,
  habits: Habits = Habits {},
) -> Explanation? {
  var search = Search {
    design,
    recordings,
    groups: design.groups_in_use(),
    trace: Trace(design, recordings),
    cost_to_beat: faults * dearest_fault,
  }

  for pass in [Pass.narrow, :narrow_with_lapses, :wide, :wide_with_lapses] {
    search.run(pass, Theory { habits })
  }

  best = try search.best
  search.retrace(best)
  Explanation { spots: search.trace.spots(), cost: best.cost, habits }
}

fn Search.run(edit self, pass: Pass, start: Theory) {
  @pass = pass
  @trace = Trace(@design, @recordings)
  @queue.clear()
  @furthest.clear()
  @retrace(start)
  @offer(start)
  while @queue.pop(is_before) is some(theory) {
    if @admit(theory) { @extend(theory) }
  }
}

fn Search.retrace(edit self, theory: Theory) {
  @trace.restart(theory.habits)
  @trace.follow(theory.deviations)
}

fn Search.is_worth_trying(self, theory: Theory) -> Bool {
  theory.cost < @cost_to_beat and @trace.effort < @pass.effort
}

// Keeps the theory that has just been traced, unless it's already outdone.
fn Search.offer(edit self, traced: Theory) {
  reach = @trace.reach()
  if traced.cost >= @cost_to_beat or @rank_of(reach) == @pass.width { return }
  as_good = @queue.unordered().count(other => other.cost <= traced.cost and other.reach >= reach)
  if as_good >= @pass.width { return }

  theory = Theory { ..traced, reach, serial: @theories_made }
  @theories_made += 1
  if @trace.is_complete() {
    @cost_to_beat = theory.cost
    @best = theory
  } else {
    @queue.push(theory, is_before)
  }
}

// Returns how many of the theories that were extended got this far.
fn Search.rank_of(self, reach: Size) -> Size {
  @furthest.partition_point(other => other.reach >= reach)
}

// Says whether the theory is worth extending, and if so remembers it.
fn Search.admit(edit self, theory: Theory) -> Bool {
  rank = @rank_of(theory.reach)
  if rank == @pass.width
      or not @is_worth_trying(theory)
      or @furthest.any(other => other.deviations == theory.deviations) {
    return false
  }

  @furthest.insert(rank, theory)
  @furthest.truncate(@pass.width)
  true
}

// Offers each theory that adds or changes one deviation.
fn Search.extend(edit self, theory: Theory) {
  @retrace(theory)
  for (cause, first_press) in reverse @suspects() {
    if not @is_worth_trying(theory) { return }
    @trace.rewind(first_press)
    var changed = copy theory
    for outcome in @outcomes(theory, cause) {
      changed.suppose(cause, outcome)
      if not @is_worth_trying(changed) { continue }
      @trace.rewind(first_press)
      @trace.follow(changed.deviations)
      if @open_question(changed) is none {
        @offer(changed)
      } else {
        @offer(@answer_questions(changed))
      }
    }
  }
}

// Returns the keys that led up to the sighting that doesn't fit. Each comes with the first time
// that it was pressed, which may be in an earlier session, and they're in that order.
fn Search.suspects(self) -> List<(Cause, Size)> {
  var unplaced = Set<Cause>()
  var start = @trace.reach()
  while @trace.cause_of(start) is some(cause) {
    unplaced.add(cause)
    if @trace.cause_for_member(start) is some(narrow) { unplaced.add(narrow) }
    start -= 1
  }

  var suspects = List<(Cause, Size)>()
  for press in 0..=@trace.reach() {
    cause = @trace.cause_of(press) else continue
    if cause.from is :designed(_) and press > max(start, @trace.reach() - @pass.lapses) {
      suspects.push((Cause { ..cause, only_at: press }, press))
    }

    if @trace.cause_for_member(press) is some(narrow) and unplaced.swap_remove(narrow) {
      suspects.push((narrow, press))
    }

    if unplaced.swap_remove(cause) { suspects.push((cause, press)) }
  }

  suspects
}

// Returns what the next sighting could be.
fn Search.outcomes(self, theory: Theory, cause: Cause) -> List<Outcome> {
  stop = @recordings.sightings[@trace.reach()].stop
  var spots = List<Spot>()
  if (@trace.known_spot() else @named_by_label()) is some(certain) {
    spots.push(certain)
  } else {
    var extras = Set.of([Spot.extra(stop)])
    for _, lead in theory.deviations {
      if lead is :spot(:extra(known)) { extras.add(:extra(known)) }
    }

    spots = extras.keys()
    for element: ElementId, _ in @design.elements { spots.push(:designed(element)) }
  }

  likely = @likely_spots(theory, cause)
  var outcomes = spots.filter(spot => @trace.fits(spot)).map(spot => {
    cost = match cause.from {
      _ if spot == :extra(stop) and @trace.known_spot() is none => @cost_of_extra()
      :extra(_) => if likely.has(spot) { likely_key_on_extra } else { other_key_on_extra }
      :designed(_) if likely.has(spot) => 0
      :designed(_) => if spot is :designed(_) { wrong_move } else { another_way_to_extra }
    }

    if cause.only_at is not none { return Outcome { spot, cost: cost + lapse } }
    Outcome { spot, cost: cost + if cause.member is none { 0 } else { by_memory } }
  })

  if cause.only_at is not none or cause.member is not none { return outcomes }
  for group in @groups {
    spot = @trace.landing(:group(group))
    cost = outcomes.first_where(each => each.spot == spot)?.cost else continue
    outcomes.push(Outcome { spot, cost: cost + by_memory, group })
  }

  outcomes
}

// A label that only one element has is believed, unless that element already has another number.
fn Search.named_by_label(self) -> Spot? {
  if @trace.habits.borrows_labels { return none }
  spot = Spot.designed(try @design.only_with_label(try @trace.label()))
  if @trace.fits(spot) { spot } else { none }
}

// Returns where the next key could lead without that being a new fault.
fn Search.likely_spots(self, theory: Theory, cause: Cause) -> List<Spot> {
  if cause.from is :extra(_) { return [cause.from, @trace.way_out() else cause.from] }
  if cause.only_at is none { return [] }
  var spots = theory.deviations.filter_map((other, lead) => {
    is_same_key = other != cause and other.from == cause.from and other.key == cause.key
    if is_same_key { @trace.landing(lead) } else { none }
  })

  if @trace.designed_outcome(@trace.reach()) is some(spot) { spots.push(spot) }
  spots
}

fn Search.cost_of_extra(self) -> Int {
  label = @trace.label() else return extra_stop
  extra_stop + if @design.with_label(label).is_empty() { 0 } else { designed_label_on_extra }
}

// Returns the key that the trace has stopped at, if that's just because it's new to an extra stop.
fn Search.open_question(self, theory: Theory) -> Cause? {
  if @trace.is_complete() { return none }
  cause = try @trace.cause_of(@trace.reach())
  if cause.from is :extra(_) and not theory.deviations.has(cause) { cause } else { none }
}

// Takes each such key to lead wherever gets furthest, and traces on from there.
fn Search.answer_questions(edit self, take theory: Theory) -> Theory {
  while @is_worth_trying(theory) and @open_question(theory) is some(cause) {
    press = @trace.reach()
    var best: Outcome? = none, best_rank = (press, 0)
    for outcome in @outcomes(theory, cause) {
      theory.suppose(cause, outcome)
      @trace.follow(theory.deviations)
      rank = (@trace.reach(), -outcome.cost)
      if rank > best_rank { (best, best_rank) = (outcome, rank) }
      @trace.rewind(press)
    }

    theory.suppose(cause, best else break)
    @trace.follow(theory.deviations)
  }

  theory
}
