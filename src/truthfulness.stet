// What it means for a report to be true to the recordings, given a map and a pairing. These are the
// terms of the claims on `make`, and they use none of the code that fills a report in.
part of report

spec fn is_named(design: Design, element: ElementId?, name: Text?) -> Bool {
  id = element else return name is none
  design.elements.get(Int(id)) is some(designed) and name == designed.name
}

spec fn is_key_of(design: Design, map: FocusMap, press: Int, name: Text) -> Bool {
  map.recordings.sightings.get(press) is some(sighting)
    and sighting.key is some(key)
    and design.keys.get(Int(key)) == name
}

// Whether these are the keys of the route's presses, in order.
spec fn spells(design: Design, map: FocusMap, keys: [Text], route: [Size]) -> Bool {
  keys.size == route.size
    and every step in 0..route.size { is_key_of(design, map, route[step], keys[step]) }
}

// Whether the entry has the fault's keys, and names the key and both ends of its last press.
spec fn tells(
  design: Design,
  map: FocusMap,
  pairing: Pairing,
  entry: FaultyMove,
  fault: Fault,
) -> Bool {
  spells(design, map, entry.keys, fault.route)
    and memory.is_set_up(design, map, pairing, fault.route)
    and is_key_of(design, map, fault.example, entry.key)
    and is_named(design, findings.element_at(map, pairing, fault.example - 1), entry.from.name)
    and is_named(design, findings.element_at(map, pairing, fault.example), entry.to.name)
}

// Whether the entry tells of a fault of this kind that was really recorded.
spec fn is_true(
  design: Design,
  map: FocusMap,
  pairing: Pairing,
  entry: FaultyMove,
  is_wrong_move: Bool,
) -> Bool {
  any fault: Fault {
    findings.is_sound(design, map, pairing, fault)
      and tells(design, map, pairing, entry, fault)
      and (fault.problem is :wrong_move(_, _)) == is_wrong_move
  }
}

// Whether the keys are those of recorded moves that lead from home to the element.
spec fn reaches(
  design: Design,
  map: FocusMap,
  pairing: Pairing,
  keys: [Text],
  element: ElementId,
) -> Bool {
  any route: Route {
    spells(design, map, keys, route)
      and memory.is_set_up(design, map, pairing, route)
      and any at, place in map.place_of {
        findings.element_at(map, pairing, at) == element and routes.leads_to(map, route, place)
      }
  }
}

spec fn was_tried(map: FocusMap, pairing: Pairing, trial: Trial) -> Bool {
  any press in 0..map.recordings.sightings.size { findings.tries(map, pairing, press, trial) }
}

spec fn lists(design: Design, entry: Untested, trial: Trial) -> Bool {
  is_named(design, trial.from, entry.element)
    and design.keys.get(Int(trial.key)) is some(key)
    and entry.keys.has(key)
}

// Whether the entry is of an element on which none of its keys was tried, and gives a way there.
spec fn is_untested(
  design: Design,
  map: FocusMap,
  pairing: Pairing,
  entry: Untested,
  from: ElementId,
) -> Bool {
  is_named(design, from, entry.element)
    and (entry.reached_by is none
      or entry.reached_by is some(keys) and reaches(design, map, pairing, keys, from))
    and every name in entry.keys { is_untested_key(design, map, pairing, from, name) }
}

spec fn is_untested_key(
  design: Design,
  map: FocusMap,
  pairing: Pairing,
  from: ElementId,
  name: Text,
) -> Bool {
  any key: KeyId {
    design.keys.get(Int(key)) == name and not was_tried(map, pairing, Trial { from, key })
  }
}

// Whether these are the names of just the groups whose memory was never tried. There's a list if
// and only if the design has a group.
spec fn lists_untried_groups(
  design: Design,
  map: FocusMap,
  pairing: Pairing,
  listed: List<Text>?,
) -> Bool {
  names = listed else return design.groups.size == 0
  design.groups.size > 0
    and (every name in names {
      any group: GroupId {
        findings.is_untried(design, map, pairing, group)
          and design.groups.get(Int(group))?.name == name
      }
    })
    and every group: GroupId {
      if findings.is_untried(design, map, pairing, group) {
        design.groups.get(Int(group)) is some(designed) and names.has(designed.name)
      }
    }
}
