// Finds deviations by weighing all of the recordings at once, for an app that has several.
//
// A search from the first sighting onward has to be right about each deviation before it sees the
// next, and goes astray where two are met close together. But most are met many times. So here a
// sighting that doesn't fit is just a snag, after which the trace resumes wherever it fits best.
// Each snag votes for the deviations that would have got past it, and those that do away with the
// most snags are kept.
part of explaining

const snag = wrong_move + lapse + 1
const habit = 15
const any_cost = Int.max_value()
const presses_suspected = 60  // Of those before a snag.
const snags_polled = 60
const proposals_tried = 60  // In each round.

// One sweep may take this share of the effort, or there's no hope of finishing.
const sweeps_needed = 20

const sample_size = 5000  // Sightings.

// A theory, and what it costs together with the snags that it leaves.
data Tally { theory: Theory, cost: Int, snags: Int }

data Proposal { cause: Cause, outcome: Outcome, votes: Int = 0, sightings_gained: Int = 0 }

// All extra stops count as one outcome.
type Proposals = Map<(Cause, ElementId?, GroupId?), Proposal>

// Returns none if the recordings are too much to survey.
pub fn survey(design: Design, recordings: Recordings) -> Explanation? {
  whole = survey_from(design, recordings, none)
  if whole?.is_complete == true or recordings.sightings.size <= sample_size { return whole }

  // Long recordings meet each deviation so often that the effort is spent before one is found.
  // Once a sample has shown them, few snags are left.
  sample = recordings.first(sample_size)
  var search = Search.for_survey(design, sample)
  seed = search.best_from_design() else return whole
  seeded = survey_from(design, recordings, seed.theory) else return whole
  if seeded.beats(whole) { seeded } else { whole }
}

// Climbs from the design alone, with each set of habits in turn.
fn Search.best_from_design(edit self) -> Tally? {
  plain = try @sweep(Theory {})
  var best = @shake(plain)

  // Deviations can do away with the same snags as a habit, and then stand in its way.
  for habits in tracing.all_habits[1..] {
    start = @sweep(Theory {}.after(:adopt(habits)), plain.cost) else continue
    other = @shake(start)
    if other.cost < best.cost { best = other }
  }

  best
}

fn survey_from(design: Design, recordings: Recordings, seed: Theory?) -> Explanation? {
  var search = Search.for_survey(design, recordings)
  best = if seed is some(theory) {
    search.shake(try search.sweep(theory))
  } else {
    try search.best_from_design()
  }

  // What's left is usually a key that went wrong just now and then.
  search.cost_to_beat = best.cost + snag
  search.run(:narrow_with_lapses, best.theory)
  if search.best is none { search.run(:wide_with_lapses, best.theory) }

  theory = search.best else best.theory
  var last = Search.for_survey(design, recordings)
  tally = try last.sweep(theory)
  Explanation {
    spots: last.trace.spots(),
    cost: tally.cost,
    habits: theory.habits,
    is_complete: tally.snags == 0,
  }
}

fn Search.for_survey(design: Design, recordings: Recordings) -> Search {
  Search {
    design,
    recordings,
    groups: design.groups_in_use(),
    trace: Trace(design, recordings),
    cost_to_beat: any_cost,
    pass: :survey,
  }
}

// Traces all the recordings. Returns none if that costs `limit` or more, or takes too long.
fn Search.sweep(edit self, take theory: Theory, limit: Int = any_cost) -> Tally? {
  max_effort = min(@pass.effort, @trace.effort + @pass.effort / sweeps_needed)
  var snags = 0
  @retrace(theory)
  loop {
    theory = @answer_questions(theory)
    if not @trace.is_complete() { snags += 1 }
    cost = theory.cost + snag * snags
    if cost >= limit or @trace.effort >= max_effort { return none }
    if @trace.is_complete() { return Tally { theory, cost, snags } }
    @resume(theory)
  }
}

// Gets past a snag, by taking it for whichever element lets the trace go furthest.
fn Search.resume(edit self, theory: Theory) {
  at = @trace.reach()
  var best = Spot.designed(home), furthest = at
  if @recordings.sightings[at].key is not none {
    best = :extra(@recordings.sightings[at].stop)
    for element: ElementId, _ in @design.elements {
      if not @trace.can_show(element) { continue }
      @trace.resume(:designed(element), theory.deviations)
      if @trace.reach() > furthest { (best, furthest) = (:designed(element), @trace.reach()) }
      @trace.rewind(at)
    }
  }

  @trace.resume(best, theory.deviations)
}

// Adds, changes and drops deviations and habits for as long as that lowers the cost.
fn Search.climb(edit self, take start: Tally) -> Tally {
  var best = start
  loop {
    before = best.cost
    var gains = List<(Change, Int)>()
    for change in @changes(best) {
      if @sweep(best.theory.after(change), before) is some(tally) {
        gains.push((change, tally.cost))
      }
    }

    // Several may account for the same snags, so each is weighed again after the better ones.
    for (change, _) in gains.sorted_by(gain => gain.1) {
      if @sweep(best.theory.after(change), best.cost) is some(tally) { best = tally }
    }

    if best.cost == before { return best }
  }
}

// A deviation that's nearly right can stand in the way of the real one, so this climbs again
// without each in turn, for as long as that helps.
fn Search.shake(edit self, take start: Tally) -> Tally {
  var best = @climb(start)
  loop {
    before = best.cost
    for cause in best.theory.deviations.keys() {
      if cause.from is :extra(_) or not best.theory.deviations.has(cause) { continue }
      other = @climb(@sweep(best.theory.after(:drop(cause))) else return best)
      if other.cost < best.cost { best = other }
    }

    if best.cost == before { return best }
  }
}

type Change = suppose(List<(Cause, Outcome)>) | drop(Cause) | adopt(Habits)

fn Theory.after(self, change: Change) -> Theory {
  var theory = self
  match change {
    :suppose(deviations) => for (cause, outcome) in deviations { theory.suppose(cause, outcome) }
    :drop(cause) => theory.forget(cause)
    :adopt(habits) => {
      theory.cost += cost_of(habits) - cost_of(theory.habits)
      theory.habits = habits
    }
  }

  // The keys of an extra stop go with the last way to it.
  leads = theory.deviations.filter_map((cause, lead) => if lead == :spot(cause.from) {
    none
  } else {
    lead
  })

  for cause in theory.deviations.keys() {
    if cause.from is :extra(_) and not leads.has(:spot(cause.from)) { theory.forget(cause) }
  }

  theory
}

fn Theory.forget(edit self, cause: Cause) {
  @cost -= @costs.swap_remove(cause) else 0
  _ = @deviations.swap_remove(cause)
}

fn cost_of(habits: Habits) -> Int {
  habit * (Int(habits.reuses_numbers) + Int(habits.borrows_labels))
}

fn Search.changes(edit self, tally: Tally) -> List<Change> {
  var changes = List<Change>()
  for proposal in @poll(tally.theory).first_items(proposals_tried) {
    changes.push(:suppose([(proposal.cause, proposal.outcome)]))
    if @as_insertion(proposal) is some(deviations) { changes.push(:suppose(deviations)) }
  }

  for cause, _ in tally.theory.deviations {
    if cause.from is :designed(_) { changes.push(:drop(cause)) }
  }

  for habits in tracing.all_habits {
    if habits != tally.theory.habits { changes.push(:adopt(habits)) }
  }

  changes
}

// An extra stop is often a tile that was put between two others, so that it's met from both sides.
// Either side alone may do away with too few snags to be kept.
fn Search.as_insertion(self, proposal: Proposal) -> List<(Cause, Outcome)>? {
  (key, extra) = (proposal.cause.key, proposal.outcome.spot)
  if extra is :designed(_) { return none }
  from = try proposal.cause.from.element()
  :element(to) = @design.elements[from].targets[key] else return none
  back = KeyId(try @design.elements[to].targets.items.find(:element(from)))
  [
    (proposal.cause, proposal.outcome),
    (Cause { from: extra, key }, Outcome { spot: :designed(to), cost: likely_key_on_extra }),
    (Cause { from: :designed(to), key: back }, Outcome { spot: extra, cost: another_way_to_extra }),
    (
      Cause { from: extra, key: back },
      Outcome { spot: :designed(from), cost: likely_key_on_extra },
    ),
  ]
}

// Returns the deviations that would get past a snag, with those that get past the most first.
fn Search.poll(edit self, theory: Theory) -> List<Proposal> {
  var proposals = Proposals()
  @retrace(theory)
  for _ in 0..snags_polled {
    if @trace.is_complete() { break }
    @vote(theory, edit proposals)
    if not @is_worth_trying(theory) { return [] }
    @resume(theory)
  }

  proposals.values().sorted_by(each => (-each.votes, -each.sightings_gained))
}

// Votes on the snag that the trace has stopped at, and leaves it there.
fn Search.vote(edit self, theory: Theory, edit proposals: Proposals) {
  stuck_at = @trace.reach()
  for (cause, first_press) in reverse @recent_suspects() {
    if not @is_worth_trying(theory) { return }
    @trace.rewind(first_press)
    var changed = copy theory
    for outcome in @outcomes(theory, cause) {
      changed.suppose(cause, outcome)
      @trace.follow(changed.deviations)
      if @open_question(changed) is not none { _ = @answer_questions(changed) }
      if @trace.reach() > stuck_at {
        edit proposal = proposals.get_or_insert(
          (cause, outcome.spot.element(), outcome.group),
          Proposal { cause, outcome },
        )
        proposal.votes += 1
        proposal.sightings_gained += @trace.reach() - stuck_at
      }

      @trace.rewind(first_press)
    }
  }

  @trace.follow(theory.deviations)
}

// Returns the keys that were first pressed in this stretch shortly before the snag, in that order.
fn Search.recent_suspects(self) -> List<(Cause, Size)> {
  var first_presses = Map<Cause, Size>()
  for press in @trace.stretch_start() + 1..=@trace.reach() {
    if @trace.cause_for_member(press) is some(narrow) {
      _ = first_presses.get_or_insert(narrow, press)
    }

    _ = first_presses.get_or_insert(@trace.cause_of(press) else continue, press)
  }

  first_presses.map((cause, press) => (cause, press)).last_items(presses_suspected)
}
