import ./design as designs
import ./history { History }
import ./samples { record, rows }
import ./spreading

const more = """
  dialog more
    buy back=opener
    rent ok=opener
  group offers buy rent
  """

type Key = Int where 0 <= it <= 5
type Shown = Int where 0 <= it <= 12

test "it agrees with a history, even one that was rewound" (
  presses: List<(Key, Shown?)>,
  forgotten: List<(Key, Shown?)>,
) {
  design = designs.parse("d", "{rows}\n{more}")
  var memory = Memory(design), history = History(design)
  history.push(none, home)
  for at, (key, shown) in presses {
    for (other_key, other) in forgotten {
      history.push(KeyId(other_key), other.map(id => ElementId(id)))
    }

    history.truncate(at + 1)

    reached = shown.map(id => ElementId(id))
    memory.press(design, KeyId(key), reached)
    history.push(KeyId(key), reached)
    for group: GroupId, _ in design.groups {
      expect memory.recall(design, group).member == history.member(group, at + 1)
    }
  }
}

test "the check rejects a route that expects another member than its press did" {
  design = designs.parse("d", rows)
  map = focus_map.build(design, record(design, "start 1, down 2, right 3, up 1, down 3"))
  pairing = spreading.spread(design, map)
  expect is_set_up(design, map, pairing, [1, 2, 3, 4])
  expect not is_set_up(design, map, pairing, [4])
    and not is_set_up(design, map, pairing, [1, 2, 3, 1])
}
