// The rule that a map has to keep, however it was built: elements that were seen to differ aren't
// one place.
import ./design { KeyId, Recall }
import ./focus_map { PlaceId }
import ./recordings { Sighting, StopId }

// Whenever one key was pressed on two stops of a place, it led to the same place from both. Those
// places keep the rule too, so no longer sequence of keys tells the stops apart either. Presses
// that expected different members of a group aren't compared.
pub spec fn acts_alike(sightings: [Sighting], recalls: [Recall?], place_of: [PlaceId]) -> Bool {
  place_of.size == recalls.size == sightings.size and every a in 1..sightings.size {
    every b in 1..sightings.size {
      if sightings[a].key is not none
          and sightings[a].key == sightings[b].key
          and recalls[a] == recalls[b]
          and place_of[a - 1] == place_of[b - 1]
          and sightings[a - 1].stop != sightings[b - 1].stop {
        place_of[a] == place_of[b]
      }
    }
  }
}

// The presses of one key on one place: the first one's stop and outcome, and whether others
// differed.
data Presses {
  stop: StopId,
  outcome: PlaceId,
  has_other_stop: Bool = false,
  has_other_outcome: Bool = false,
}

// Tests `acts_alike` in one pass.
pub fn check(sightings: [Sighting], recalls: [Recall?], place_of: [PlaceId]) -> Bool {
  claim if result { acts_alike(sightings, recalls, place_of) }

  if place_of.size != sightings.size or recalls.size != sightings.size { return false }
  var seen = Map<(PlaceId, KeyId, Recall?), Presses>()
  for press in 1..sightings.size {
    invariant every earlier in 1..press {
      if sightings[earlier].key is some(key) {
        seen.get((place_of[earlier - 1], key, recalls[earlier])) is some(presses)
          and not (presses.has_other_stop and presses.has_other_outcome)
          and (presses.has_other_stop or presses.stop == sightings[earlier - 1].stop)
          and (presses.has_other_outcome or presses.outcome == place_of[earlier])
      }
    }

    key = sightings[press].key else continue
    (stop, outcome) = (sightings[press - 1].stop, place_of[press])
    edit presses =
      seen.get_or_insert((place_of[press - 1], key, recalls[press]), Presses { stop, outcome })
    if stop != presses.stop { presses.has_other_stop = true }
    if outcome != presses.outcome { presses.has_other_outcome = true }
    if presses.has_other_stop and presses.has_other_outcome { return false }
  }

  true
}
