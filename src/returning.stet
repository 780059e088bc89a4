// Finds the dialogs and the rows that went back to the wrong film.
//
// The numbers are matched first, as if any row might have been reordered. Only if a way back then
// lands on another element's title is a rival looked for, in which it went to that element.
part of matching

fn heed_titles(design: Design, recordings: Recordings, take matched: Match) -> Match {
  if not matched.overrules_a_title(design) { return matched }
  as_designed = follow_design(design, recordings)
  if as_designed is some(correct) and not correct.overrules_a_title(design) { return matched }

  var rival = rival_by_titles(design, recordings, matched, as_designed is none) else return matched
  if not matched.allows_shortcuts { rival.matched.allows_shortcuts = false }
  if as_designed is none { return without_namesakes(design, rival) }
  in_doubt(design, matched, rival.matched)
}

fn Match.suspect_ways_back(self, design: Design) -> List<WayBack> {
  titles.ways_back(design, @map, @pairing).filter(way => way.is_suspect())
}

fn Match.overrules_a_title(self, design: Design) -> Bool {
  @suspect_ways_back(design).any(way => way.reached != way.by_title)
}

// Returns none if believing the titles leaves more to account for than `matched` does. The presses
// after them have then shown that a row was reordered.
fn rival_by_titles(
  design: Design,
  recordings: Recordings,
  matched: Match,
  allows_extra_stops: Bool,
) -> Candidate? {
  by_numbers = Candidate(design, matched)
  limit = by_numbers.weight_besides_titles(design)
  var rivals = guessing.follow_titles(design, recordings, Map())
    .map(found => Candidate.explained(design, recordings, found))

  // Some of the faults that were found may be real, and others just what a wrong way back led to.
  if by_numbers.blame.faults > 0 {
    for found in guessing.follow_titles(
      design,
      recordings,
      matched.deviations(design, recordings),
    ) {
      var rival = Candidate.explained(design, recordings, found)
      rival.matched.doubt = matched.doubt  // Its other faults are no better explained than before.
      rivals.push(rival)
    }

    habits = Habits { reorders_rows: false }
    if matched.doubt != :unexplained
        and explaining.explain(design, recordings, limit + 1, habits) is some(found) {
      rivals.push(Candidate.explained(design, recordings, found))
    }
  }

  rivals.retain(rival => {
    rival.blame.faults > 0
      and (allows_extra_stops or rival.blame.extra_stops == 0)
      and rival.weight_besides_titles(design) <= limit
  })

  rivals.swap_remove(try rivals.find_min_by(rival => rival.blame))
}

// Returns what each press did that the design doesn't account for.
fn Match.deviations(self, design: Design, recordings: Recordings) -> Deviations {
  names = @names()
  spots = spots_of(recordings, names)
  var deviations = Deviations()
  for press, sighting in recordings.sightings {
    key = sighting.key else continue
    expected = @pairing.expected(design, @map, press)
    if expected is none or expected != names[press] {
      deviations[Cause { from: spots[press - 1], key, only_at: press }] = :spot(spots[press])
    }
  }

  deviations
}

// Returns the blame's weight, but for what happened at the ways back that a title calls wrong. Each
// of those is either a wrong move or a coincidence, so it counts the same in any pairing.
fn Candidate.weight_besides_titles(self, design: Design) -> Int {
  suspects = @matched.suspect_ways_back(design)
  presses = Set.of(suspects.map(way => way.press))
  wrong = suspects.filter(way => way.reached != way.opener).map(way => (way.trial, way.reached))
  by_chance =
    coincidences.find(design, @matched.map, @matched.pairing).count(at => not presses.has(at))
  @blame.faults - Set.of(wrong).size + min(by_chance, blame.max_coincidences)
}
