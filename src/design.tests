test "a key leads where it's written to, and otherwise stays" {
  design = parse(
    "d",
    """
      keys left right
      screen main
        first "First" right=second
        second left=first right=second
      """,
  )
  expect design.keys == ["left", "right"]
  expect design.elements.map(element => element.label) == ["First", none]
  expect design.elements[0].targets.items == [:stays, :element(ElementId(1))]
  expect design.elements[1].targets.items == [:element(home), :stays]
}

test "a designed label belongs to the elements that have it" {
  design = parse("d", "screen s\n search \"Search\"\n tile")
  tile = ElementId(1)
  expect design.can_show(home, "Search") and design.can_show(home, none)
  expect not design.can_show(home, "Dune")
  expect design.can_show(tile, "Dune") and not design.can_show(tile, "Search")
}

test "a group may stand anywhere, doesn't end its screen, and may share members" {
  design = parse("d", "group early b a\nscreen s\n a\ngroup late b\n b\n group")
  expect design.groups.map(group => group.members) == [[ElementId(1), home], [ElementId(1)]]
  expect design.elements.map(element => element.groups.size) == [1, 2, 0]
  expect design.screens.size == 1
}

test "`ignore` lines may stand anywhere, and don't end a screen or add to the keys" {
  design = parse("d", "ignore mute\nscreen s\n a\nignore red green\n ignore\nignore blue")
  expect design.ignored_keys == Set<Text>.of(["mute", "red", "green", "blue"])
  expect design.keys == ["up", "down", "left", "right", "ok", "back"]
  expect design.elements.map(element => element.name) == ["a", "ignore"]
  expect design.screens.size == 1
}

test "a usual key may be ignored if the `keys` line leaves it out" {
  expect parse("d", "keys left right\nignore back\nscreen s\n a").ignored_keys.has("back")
}

fn mistake_in(text: Str) -> Text {
  _ = parse("d", text) catch mistake { return mistake.describe() }
  "accepted"
}

expect mistake_in("") == "d: the design has no elements"

expect mistake_in("a right=b")
  == "d:1: expected `keys KEY...`, `ignore KEY...`, `screen NAME`, `dialog NAME`, `group NAME MEMBER...` or an indented element"

expect mistake_in(" a") == "d:1: an element needs a `screen` line above it"
expect mistake_in("screen s\nkeys up") == "d:2: `keys` has to be the design's first line"
expect mistake_in("keys up up") == "d:1: the key `up` is listed twice"
expect mistake_in("keys start") == "d:1: `start` begins a session, so it can't name a key"
expect mistake_in("screen s\n up=a") == "d:2: expected a name, without quotes or `=`"
expect mistake_in("screen s\n a\n a") == "d:3: there's already an element named `a`"
expect mistake_in("screen s\n a up") == "d:2: expected KEY=ELEMENT, but found `up`"
expect mistake_in("screen s\n a up=b") == "d:2: there's no element named `b`"
expect mistake_in("screen s\n a red=a") == "d:2: `red` isn't one of the design's keys"
expect mistake_in("screen s\n a up=a up=a") == "d:2: the key `up` is given twice"

expect mistake_in("screen s\n a up=a \"A\"")
  == "d:2: a label has to come right after the element's name"

expect mistake_in("screen s\n a back=opener") == "d:2: only a dialog has an `opener`"
expect mistake_in("screen s\n opener") == "d:2: `opener` is reserved, so it can't name an element"
expect mistake_in("dialog s\n a") == "d:2: the first element is home, so it can't be in a dialog"

test "a group is refused with its own line" {
  (line, message) = each(
    ("group", "a group needs a name and at least one member"),
    ("group g", "a group needs a name and at least one member"),
    ("group g a x", "there's no element named `x`"),
    ("group g old", "there's no element named `old`"),
    ("group g a b a", "the member `a` is listed twice"),
    ("group g a c", "a group's members have to be on one screen or dialog"),
    ("group opener a", "`opener` is reserved, so it can't name a group"),
    ("group c a", "there's already an element named `c`"),
    ("group old b", "there's already a group named `old`"),
    ("group g=a b", "expected a name, without quotes or `=`"),
    ("group g \"a\"", "expected a name, without quotes or `=`"),
  )
  expect mistake_in("screen s\n a\n b\ngroup old a\n{line}\nscreen s\n c") == "d:5: {message}"
}

expect mistake_in("group g a\nkeys up") == "d:2: `keys` has to be the design's first line"

test "an `ignore` is refused with its own line" {
  (line, message) = each(
    ("ignore", "`ignore` needs at least one key"),
    ("ignore # red", "`ignore` needs at least one key"),
    ("ignore red start", "`start` begins a session, so it can't name a key"),
    ("ignore red back", "`back` is one of the design's keys, so it can't be ignored"),
    ("ignore mute", "the key `mute` is already ignored"),
    ("ignore red red", "the key `red` is already ignored"),
    ("ignore red=a", "expected a name, without quotes or `=`"),
    ("ignore \"red\"", "expected a name, without quotes or `=`"),
  )
  expect mistake_in("ignore mute\nscreen s\n a\n{line}\n b") == "d:4: {message}"
}

expect mistake_in("keys red\nignore red")
  == "d:2: `red` is one of the design's keys, so it can't be ignored"

expect mistake_in("ignore back\nkeys up") == "d:2: `keys` has to be the design's first line"

expect mistake_in("screen s\n a mute=a\nignore mute")
  == "d:2: `mute` isn't one of the design's keys"
