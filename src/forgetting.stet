// Finds the groups that don't remember for as long as they should, or remember for too long.
//
// A row that forgets makes a wrong move of every key that enters it, which is far too many to find
// one by one. So this changes how long a group remembers, and keeps that if it leaves fewer snags.
part of explaining

const forgetting_effort = 20_000_000
const groups_suspected = 8

// The design as the app seems to have it, and the groups that differ.
pub data Forgetting { app: Design, groups: List<GroupId> = [], cost: Int }

type Trials { design: read Design, recordings: read Recordings, effort: Int = 0 }

// Returns none if the groups are best left as they're designed.
pub fn find_forgetting(design: Design, recordings: Recordings) -> Forgetting? {
  if find_lone_forgetting(design, recordings) is some(found) { return found }
  sample = recordings.first(sample_size)
  var trials = Trials { design, recordings: sample }
  starts =
    tracing.all_habits.filter_map(habits => (habits, try trials.cost(design, habits, any_cost)))

  // The habits that fit best go first, since the effort may not last for all of them.
  var best: Forgetting? = none
  for (habits, cost) in starts.sorted_by(start => start.1) {
    if cost_of(habits) >= (best?.cost else any_cost) { continue }
    found = trials.climb(habits, Forgetting { app: design, cost })
    if found.cost < (best?.cost else any_cost) { best = found }
  }

  if (try best).groups.is_empty() { none } else { best }
}

// Returns one group that accounts for everything, out of those that were entered shortly before the
// first snag. That takes no sweeps, so it's quick however large the design and the recordings are.
fn find_lone_forgetting(design: Design, recordings: Recordings) -> Forgetting? {
  habits = Habits { reuses_numbers: coincidences.is_reuse_evident(recordings) }
  var trace = Trace(design, recordings, habits), suspects = Set<GroupId>()
  trace.follow(Map())
  if trace.is_complete() { return none }
  for press in reverse trace.stretch_start() + 1..=trace.reach() {
    if trace.group_entered(press) is some(group) { suspects.add(group) }
  }

  for group in suspects.keys().first_items(groups_suspected) {
    for retention in Retention.all {
      app = design.with_retention([group], retention)
      var other = Trace(app, recordings, habits)
      other.follow(Map())
      if other.is_complete() { return Forgetting { app, groups: [group], cost: wrong_move } }
    }
  }

  none
}

// Changes one group or all of them, whichever does away with most snags, for as long as that helps.
fn Trials.climb(edit self, habits: Habits, take start: Forgetting) -> Forgetting {
  in_use = @design.groups_in_use()
  choices = in_use.map(group => List.filled(1, group)) + [in_use]
  var best = start
  loop {
    var better: Forgetting? = none
    for changed in choices {
      for retention in Retention.all {
        if @effort > forgetting_effort { return better else best }
        app = best.app.with_retention(changed, retention)
        groups = in_use.filter(id => app.groups[id].retention != @design.groups[id].retention)
        own_cost = groups.size * wrong_move
        cost = @cost(app, habits, (better?.cost else best.cost) - own_cost) else continue
        better = Forgetting { app, groups, cost: cost + own_cost }
      }
    }

    best = better else return best
  }
}

// Returns what the habits and this app's snags cost, or none if that's `limit` or more.
fn Trials.cost(edit self, app: Design, habits: Habits, limit: Int) -> Int? {
  var search = Search.for_survey(app, @recordings)
  tally = search.sweep(Theory {}.after(:adopt(habits)), limit)
  @effort += search.trace.effort + app.elements.size
  tally?.cost
}
