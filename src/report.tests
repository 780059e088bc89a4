// These tests run the whole analysis on simulated televisions, and compare it with the truth.
import random { Rng }
import ./design as designs
import ./matching
import ./recordings { Recordings }
import ./report_text
import ./television { App, Button, Highlight, Numbering, Tape }

data Trip { designed: App, built: App, tape: Tape, report: Report }

data Setup {
  bugs: Int,
  labels: Labels,
  has_unique_texts: Bool = false,
  has_extra_stops: Bool = true,
  rebuilds_dialogs: Bool = false,
  rebuilds_screens: Bool = false,
  numbering: Numbering = :unique,
  borrowed_texts: Int = 0,
  repeats_films: Bool = false,
  has_groups: Bool = false,
  has_lapse: Bool = false,
}

fn test_drive(seed: Int, setup: Setup) -> Trip {
  var rng = random.new(seed)
  var designed = television.generate(edit rng, setup.has_unique_texts)
  designed.numbering = setup.numbering
  if setup.has_groups { designed.add_groups() }
  if setup.repeats_films { designed.repeat_films(edit rng) }
  for _ in 0..setup.borrowed_texts { designed.borrow_text(edit rng) }
  for edit page in designed.pages {
    if (if page.is_dialog { setup.rebuilds_dialogs } else { setup.rebuilds_screens }) {
      page.is_rebuilt = true
    }
  }

  var built = designed, tape = Tape {}
  for _ in 0..setup.bugs { built.add_bug(edit rng, designed, setup.has_extra_stops) }
  if setup.has_lapse { built.add_lapse(edit rng) }
  for _ in 0..rng.between(1, 5) {
    tape.record(edit rng, built, rng.between(0, 150), setup.labels.chance)
  }

  Trip { designed, built, tape, report: report_on(designed, tape.text) }
}

fn report_on(designed: App, recording: Str) -> Report {
  design = designs.parse("d", designed.design_text())
  var recordings = Recordings()
  recordings.add_file(design, "r", recording)
  make(design, matching.find(design, recordings))
}

fn step_of(source: Str) -> Size {
  (source.trim_prefix("r:").to_int() else panic("it's a line")) - 1
}

fn Trip.name_at(self, step: Size) -> Str { @built.widgets[@tape.steps[step].highlight.widget].name }

// Returns "ELEMENT KEY" for each key that was really pressed on an element.
fn Trip.tried(self) -> Set<Text> {
  var tried = Set<Text>()
  for at, step in @tape.steps {
    if step.button is some(button) { tried.add("{@name_at(at - 1)} {button.name}") }
  }

  tried
}

fn Trip.expect_exact_untested(self) {
  tried = @tried()
  expect @report.untested.flat_map(each => each.keys.map(key => "{each.element} {key}"))
    == @designed.widgets
      .flat_map(widget => Button.all.map(button => "{widget.name} {button.name}"))
      .filter(move => not tried.has(move))
  expect @report.untested_memory
    == if @designed.groups.is_empty() { none } else { @untried_groups() }
}

// Returns the groups that a wire leads to, but only ever did while they remembered their first.
fn Trip.untried_groups(self) -> List<Text> {
  var untried = List<Text>()
  for group, members in @designed.groups {
    is_wired = @designed.widgets.any(widget => widget.wires.values().has(:group(group)))
    was_tried = List.filled_by(@tape.steps.size, at => at).any(at => {
      button = @tape.steps[at].button else return false
      before = @tape.steps[at - 1].highlight
      before.widget < @designed.widgets.size
        and @designed.wire(before.widget, button) == :group(group)
        and before.member(@designed, group) != members[0]
    })

    if members.size >= 2 and is_wired and not was_tried { untried.push("group{group}") }
  }

  untried
}

table Labels | chance: F64 {
  absent     | 0.0
  rare       | 0.05
  common     | 0.4
  always     | 1.0
}

test "an app that follows its design has no faults, and each element gets its name" (
  seed: Int,
  labels: Labels,
  rebuilds_screens: Bool,
) {
  trip = test_drive(seed, Setup { bugs: 0, labels, rebuilds_screens })
  trip.expect_the_truth()
  expect trip.report.doubt is none
}

test "nor has it a fault or a doubt if one film is in several rows" (
  seed: Int,
  labels: Labels,
  has_groups: Bool,
) {
  trip = test_drive(seed, Setup {
    bugs: 0,
    labels,
    rebuilds_screens: true,
    repeats_films: true,
    has_groups,
  })

  trip.expect_the_truth()
  expect trip.report.doubt is none
}

test "nor if its rows remember" (seed: Int, labels: Labels, rebuilds_screens: Bool) {
  trip = test_drive(seed, Setup { bugs: 0, labels, rebuilds_screens, has_groups: true })
  trip.expect_the_truth()
  expect trip.report.doubt is none
}

fn Trip.expect_the_truth(self) {
  expect not @report.has_faults()
  for element in @report.elements {
    for number in element.numbers { expect element.name == @name_at(step_of(number.first_seen)) }
  }

  @expect_exact_untested()
  for untested in @report.untested {
    keys = untested.reached_by else continue
    expect @built.widgets[@press_recorded(keys).1].name == untested.element
  }
}

// A short recording may be the very one that an app with wrong moves would leave. That's accepted
// for one app in 40, if the report says so and the wrong moves do account for every name.
fn expect_correct_apps_to_pass(take setup: Setup) {
  var ambiguous = 0
  for seed in 0..40 {
    setup.rebuilds_dialogs = seed % 2 == 1
    setup.rebuilds_screens = seed % 4 >= 2
    trip = test_drive(seed, setup)
    if trip.report.has_faults() {
      expect trip.report.doubt is not none and trip.report.extra_stops.is_empty()
      trip.expect_wrong_moves_to_give_the_names()
      ambiguous += 1
    } else {
      trip.expect_the_truth()
    }
  }

  expect ambiguous <= 1
}

test "nor has it any if it gives one number to several elements" {
  set_time_limit(120s)
  expect_correct_apps_to_pass(Setup {
    bugs: 0,
    labels: each(Labels.absent, :common),
    numbering: each(Numbering.by_position, :as_seen, :pooled),
  })
}

test "nor if a film's title is a designed label" {
  set_time_limit(120s)
  expect_correct_apps_to_pass(Setup {
    bugs: 0,
    labels: each(Labels.rare, :always),
    numbering: each(Numbering.unique, :by_position),
    borrowed_texts: 2,
  })
}

// Returns the member that the design expects, if the key is a move to a group.
fn Trip.member_expected(self, highlight: Highlight, button: Button) -> Size? {
  if highlight.widget >= @designed.widgets.size { return none }
  :group(group) = @designed.wire(highlight.widget, button) else return none
  highlight.member(@designed, group)
}

// Presses the keys on the app, and returns both ends of the last move. Each has to make a move that
// was really recorded, with the same member expected.
fn Trip.press_recorded(self, keys: [Text]) -> (Size, Size) {
  var recorded = Set<(Size, Button, Size?, Size)>()
  for at, step in @tape.steps {
    button = step.button else continue
    before = @tape.steps[at - 1].highlight
    recorded.add((before.widget, button, @member_expected(before, button), step.highlight.widget))
  }

  var highlight = Highlight {}, from = 0
  for key in keys {
    from = highlight.widget
    button = Button.from_name(key) else panic("it's a key")
    member = @member_expected(highlight, button)
    highlight.press(@built, button)
    expect recorded.has((from, button, member, highlight.widget))
  }

  (from, highlight.widget)
}

fn expect_faults_to_repeat(trip: Trip) {
  for fault in trip.report.wrong_moves + trip.report.extra_stops {
    (from, to) = trip.press_recorded(fault.keys)
    step = step_of(fault.seen[0])
    expect from == trip.tape.steps[step - 1].highlight.widget
    expect to == trip.tape.steps[step].highlight.widget
  }
}

test "a fault's keys, pressed on the faulty app, repeat the move that was recorded" (
  seed: Int,
  labels: Labels,
  rebuilds_screens: Bool,
) {
  expect_faults_to_repeat(test_drive(seed, Setup {
    bugs: 4,
    labels,
    rebuilds_dialogs: true,
    rebuilds_screens,
  }))
}

test "so do its keys through a dialog that's shared, or rows that remember" (
  seed: Int,
  has_groups: Bool,
) {
  expect_faults_to_repeat(test_drive(seed, Setup {
    bugs: 4,
    labels: :always,
    has_unique_texts: true,
    has_groups,
  }))
}

test "and if its elements aren't recognized, or one number is given to several" {
  set_time_limit(120s)
  (labels, numbering) = (each(Labels.absent, :common), each(Numbering.all))
  for seed in 0..12 {
    expect_faults_to_repeat(test_drive(seed, Setup {
      bugs: 4,
      labels,
      numbering,
      rebuilds_dialogs: numbering is :as_seen | :pooled,
      rebuilds_screens: seed % 2 == 0,
    }))
  }
}

// Returns the member that last had the highlight, and the other pages that have had it since.
fn Trip.absence(self, group: Size, widgets: [Size]) -> (Size, Set<Size>) {
  left = widgets.find_last_where(widget => @built.groups[group].has(widget))
    else panic("a lapse only shows once a member was highlighted")
  pages = widgets[left..].map(widget => @built.widgets[widget].screen)
  (widgets[left], Set.of(pages.filter(page => page != pages[0])))
}

test "if a group only goes wrong after a visit, a fault's keys make its visits, and so repeat it" {
  set_time_limit(120s)
  numbering = each(Numbering.all)
  var faults = 0
  for seed in 0..400 {
    trip = test_drive(seed, Setup {
      bugs: 0,
      labels: :always,
      has_unique_texts: true,
      numbering,
      has_groups: true,
      has_lapse: true,
    })

    expect_faults_to_repeat(trip)
    group = trip.built.lapse?.group else panic("it has one")
    for fault in trip.report.wrong_moves {
      faults += 1
      var highlight = Highlight {}, widgets = List<Size>()
      for key in fault.keys {
        widgets.push(highlight.widget)
        highlight.press(trip.built, Button.from_name(key) else panic("it's a key"))
      }

      recorded = trip.tape.steps[..step_of(fault.seen[0])].map(step => step.highlight.widget)
      expect trip.absence(group, widgets) == trip.absence(group, recorded)
    }
  }

  expect faults >= 100
}

table Arrow {
  left
  right
}

table Seen {
  first
  second
  advert
  offer
}

type Script = List<(Arrow, Seen)> where it.size <= 4

test "keys that showed one thing in one session and another in the next always come with a replay" (
  scripts: [Script; 3],
) {
  var text = "", seen_after = Map<List<Text>, Set<Seen>>()
  for script in scripts {
    var keys = List<Text>()
    text.add("start 0 \"first\"\n")
    for (arrow, seen) in script {
      text.add("{arrow.name} {Int(seen)} \"{seen.name}\"\n")
      keys.push(arrow.name)
      seen_after.get_or_insert(keys, Set()).add(seen)
    }
  }

  design = designs.parse("d", "screen s\n a \"first\" right=b\n b \"second\" left=a")
  var recordings = Recordings()
  recordings.add_file(design, "r", text)
  report = make(design, matching.find(design, recordings))
  for fault in report.wrong_moves + report.extra_stops {
    for keys, seen in seen_after {
      if seen.size > 1 and fault.keys.first_items(keys.size) == keys {
        expect fault.replay is not none
      }
    }
  }
}

// Returns "ELEMENT KEY" for each designed key that really went wrong in the recording.
fn Trip.bugs_shown(self) -> Set<Text> {
  var shown = Set<Text>()
  for at, step in @tape.steps {
    button = step.button else continue
    before = @tape.steps[at - 1].highlight
    if before.widget >= @designed.widgets.size { continue }
    expected = match @designed.wire(before.widget, button) {
      :stays => before.widget
      :to(to) => to
      :opener => before.dialogs[before.dialogs.size - 1].1
      :group(group) => before.member(@designed, group)
    }

    // The design doesn't say where a dialog leads back to if an extra stop opened it.
    if expected < @designed.widgets.size and expected != step.highlight.widget {
      shown.add("{@name_at(at - 1)} {button.name}")
    }
  }

  shown
}

fn Trip.bugs_reported(self) -> Set<Text> {
  blamed = (@report.wrong_moves + @report.extra_stops).filter(fault => fault.expected is not none)
  Set.of(blamed.map(fault => "{fault.from.name else "?"} {fault.key}"))
}

test "when every label is unique and recorded, the report has exactly the bugs that were met" (
  seed: Int,
  has_groups: Bool,
) {
  trip = test_drive(seed, Setup { bugs: 3, labels: :always, has_unique_texts: true, has_groups })
  expect trip.bugs_reported() == trip.bugs_shown()
  trip.expect_exact_untested()
}

test "so it has however the elements are numbered, and each fault's keys repeat it" {
  set_time_limit(120s)
  numbering = each(Numbering.all)
  for seed in 0..200 {
    trip = test_drive(seed, Setup {
      bugs: 3,
      labels: :always,
      has_unique_texts: true,
      numbering,
      rebuilds_dialogs: seed % 2 == 0,
      rebuilds_screens: seed % 4 < 2,
    })

    expect trip.bugs_reported() == trip.bugs_shown()
    trip.expect_exact_untested()
    expect_faults_to_repeat(trip)
  }
}

// Returns each fault's move, and the lines that showed it.
fn faults_in(report: Report) -> List<(Text?, Text, Text?, List<Text>)> {
  (report.wrong_moves + report.extra_stops).map(
    fault => (fault.from.name, fault.key, fault.to.name, fault.seen.sorted())
  )
}

test "a session whose first number later has another label gets its faults, with home's or without" {
  set_time_limit(120s)
  var tried = 0
  for seed in 0..1500 {
    var rng = random.new(seed)
    var designed = television.generate(edit rng, false)
    designed.numbering = :as_seen
    for edit page in designed.pages { page.is_rebuilt = true }
    var built = copy designed, tape = Tape {}
    built.add_popup(edit rng)
    built.add_bug(edit rng, designed, true)
    tape.record(edit rng, built, rng.between(1, 12), 0.6)

    (presses, home_line) = (tape.text.lines()[1..], "0 \"{designed.widgets[0].text}\"")
    if not presses.any(line => line.contains(" 0 \"") and not line.ends_with(home_line)) {
      continue
    }

    tried += 1
    expect faults_in(report_on(designed, "start 0\n{presses.join("\n")}"))
      == faults_in(report_on(designed, "start {home_line}\n{presses.join("\n")}"))
  }

  expect tried >= 500
}

// Says whether some key was pressed on both widgets, and led to different ones.
fn Tape.tells_apart(self, first: Size, second: Size) -> Bool {
  var outcomes = Map<(Size, Button), Size>()
  for at, step in @steps {
    button = step.button else continue
    outcomes[(@steps[at - 1].highlight.widget, button)] = step.highlight.widget
  }

  Button.all.any(button => {
    outcomes.get((first, button)) is some(ours)
      and outcomes.get((second, button)) is some(theirs)
      and ours != theirs
      and (ours, theirs) != (first, second)
  })
}

test "an extra stop never gets the name of an element with its label that acted differently" {
  set_time_limit(120s)
  var tried = 0
  for seed in 0..600 {
    var rng = random.new(seed)
    var designed = television.generate(edit rng, true)
    for edit page in designed.pages { page.is_rebuilt = false }
    var built = copy designed, tape = Tape {}
    built.add_bug(edit rng, designed, true)
    (extra, namesake) = (designed.widgets.size, rng.below(designed.widgets.size))
    if built.widgets.size == extra { continue }

    built.widgets[extra].text = designed.widgets[namesake].text
    tape.record(edit rng, built, 150, 1.0)
    if not tape.tells_apart(extra, namesake) { continue }
    tried += 1
    for element in report_on(designed, tape.text).elements {
      step = tape.steps[step_of(element.numbers[0].first_seen)]
      if step.highlight.widget == extra { expect element.name is none }
    }
  }

  expect tried >= 20
}

// Returns the app that the report describes, which is the design with each wrong move wired in.
fn Trip.app_reported(self) -> App {
  var app = @designed
  for fault in @report.wrong_moves {
    from = app.widgets.find_where(widget => widget.name == fault.from.name) else panic("it's named")
    to = app.widgets.find_where(widget => widget.name == fault.to.name) else panic("it's named")
    app.widgets[from].wires[Button.from_name(fault.key) else panic("it's a key")] = :to(to)
  }

  app
}

// Another wrong move may fit the recording as well as the real one, so this accepts any that does.
fn Trip.expect_one_wrong_move_to_explain_it(self) {
  expect @report.wrong_moves.size + @report.extra_stops.size <= 1

  // An extra stop will do only if no key was pressed on it, so that nothing shows what it is.
  if @report.extra_stops is [fault] {
    for source in fault.seen { expect @tape.steps.get(step_of(source) + 1)?.button is none }
    return
  }

  @expect_wrong_moves_to_give_the_names()
}

fn Trip.expect_wrong_moves_to_give_the_names(self) {
  app = @app_reported()
  var highlight = Highlight {}, names = List<Text>()
  for step in @tape.steps {
    if step.button is some(button) {
      highlight.press(app, button)
    } else {
      highlight = Highlight {}
    }

    names.push(app.widgets[highlight.widget].name)
  }

  for element in @report.elements {
    for number in element.numbers { expect element.name == names[step_of(number.first_seen)] }
  }
}

test "one wrong move is at most one fault, which accounts for the name of every element" {
  (labels, rebuilds) = (each(Labels.all), each(false, true))
  for seed in 0..250 {
    trip = test_drive(seed, Setup {
      bugs: 1,
      labels,
      has_extra_stops: false,
      rebuilds_dialogs: rebuilds,
      rebuilds_screens: rebuilds,
    })

    trip.expect_one_wrong_move_to_explain_it()
  }
}

// Returns a session that ends at the first press that goes wrong, as a test script would.
fn script_until_wrong(edit rng: Rng, designed: App, built: App, labels: Labels) -> Text {
  var tape = Tape {}, intended = Highlight {}
  tape.record(edit rng, built, 30, labels.chance)
  lines = tape.text.lines()
  for at, step in tape.steps {
    intended.press(designed, step.button else continue)
    if intended != step.highlight { return "{lines[..at + 1].join("\n")}\n" }
  }

  tape.text
}

test "a fault that one session shows isn't hidden by another that shows a fault too" {
  set_time_limit(120s)
  labels = each(Labels.common, :always)
  for seed in 0..300 {
    var rng = random.new(seed)
    var designed = television.generate(edit rng, false)
    for edit page in designed.pages { page.is_rebuilt = true }
    var built = copy designed
    built.forget_openers(landing: rng.below(designed.widgets.size))

    scripts = List
      .filled_by(6, _ => script_until_wrong(edit rng, designed, built, labels))
      .filter(script => report_on(designed, script).has_faults())
    for at in 1..scripts.size {
      together = report_on(designed, scripts[at - 1] + scripts[at])
      expect together.has_faults() or together.doubt is not none
    }
  }
}

// Returns a session that ends as a dialog goes back to the wrong film, once both have been seen.
fn trip_to_wrong_film(seed: Int, numbering: Numbering) -> Trip? {
  var rng = random.new(seed)
  var designed = television.generate(edit rng, false)
  designed.numbering = numbering
  for edit page in designed.pages { page.is_rebuilt = true }
  landing = try designed.widgets.find_where(widget => not widget.is_text_designed)
  var built = copy designed, tape = Tape {}, intended = Highlight {}
  built.forget_openers(landing)
  tape.record(edit rng, built, 30, 1.0)

  for at, step in tape.steps {
    intended.press(designed, step.button else continue)
    if intended == step.highlight { continue }
    opener = designed.widgets[intended.widget]
    if opener.is_text_designed
        or opener.screen != designed.widgets[landing].screen
        or not tape.steps[..at].any(earlier => earlier.highlight.widget == landing) {
      return none
    }

    script = Tape { text: tape.text.lines()[..at + 1].join("\n"), steps: tape.steps[..at + 1] }
    return Trip { designed, built, tape: script, report: report_on(designed, script.text) }
  }

  none
}

test "a way back to the wrong film is that one wrong move, however the elements are numbered" {
  set_time_limit(120s)
  numbering = each(Numbering.all)
  var tried = 0
  for seed in 0..1000 {
    trip = trip_to_wrong_film(seed, numbering) else continue
    tried += 1
    expect trip.bugs_reported() == trip.bugs_shown() and trip.report.doubt is not none
    expect trip.report.wrong_moves.map(fault => fault.to.name)
      == [trip.name_at(trip.tape.steps.size - 1)]
    expect_faults_to_repeat(trip)
  }

  expect tried >= 50
}

// Where labels are missing, several explanations may fit, so this can't be exact. The seeds are
// fixed, and the floors are just under what the program scores today.
table Score | labels: Labels | rebuilds_all: Bool | min_found_percent: Int
    | max_false_per_100_bugs: Int {
  absent         | :absent | false | 89 | 7
  rare           | :rare   | false | 92 | 5
  common         | :common | false | 95 | 3
  always         | :always | false | 96 | 2
  absent_rebuilt | :absent | true  | 86 | 10
  common_rebuilt | :common | true  | 94 | 3
}

test "most bugs are blamed on exactly the right element and key" {
  set_time_limit(120s)
  score = each(Score.all)
  var shown = 0, found = 0, false_alarms = 0
  for seed in 0..300 {
    trip = test_drive(seed, Setup {
      bugs: 3,
      labels: score.labels,
      rebuilds_dialogs: score.rebuilds_all,
      rebuilds_screens: score.rebuilds_all,
    })

    truth = trip.bugs_shown()
    blamed = trip.bugs_reported().intersection(truth).size
    shown += truth.size
    found += blamed

    // Every entry is a false alarm, but for one for each real bug that's blamed.
    false_alarms += trip.report.wrong_moves.size + trip.report.extra_stops.size - blamed
  }

  expect found * 100 >= shown * score.min_found_percent
  expect false_alarms * 100 <= shown * score.max_false_per_100_bugs
}

// Returns the lines under a title of the printed report, with single spaces between their words.
fn printed_under(printed: Str, title: Str) -> List<Text> {
  section =
    printed.split_text("\n\n").first_where(each => each.starts_with("{title}\n")) else return []
  section.lines()[1..].map(line => line.words().list().join(" "))
}

test "the text has just the report's keys and untested moves, in order" (seed: Int) {
  report = test_drive(seed, Setup { bugs: 3, labels: :common }).report
  printed = report_text.write(report)
  for (title, faults) in [
    ("Wrong moves", report.wrong_moves),
    ("Extra stops", report.extra_stops),
  ] {
    expect printed_under(printed, title).filter(line => line.starts_with("keys:"))
      == faults.map(fault => "keys: {fault.keys.join(" ")}")
  }

  expect printed_under(printed, "Untested moves") == report.untested.map(each => {
    keys = each.reached_by else return "{each.element} {each.keys.join(" ")} never reached"
    way = if keys.is_empty() { "at the start" } else { "after: {keys.join(" ")}" }
    "{each.element} {each.keys.join(" ")} {way}"
  })
}
