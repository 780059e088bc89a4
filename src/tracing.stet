// Follows the recorded keys through an app that differs from the design in a few given ways, for as
// long as the recorded numbers and labels allow that.
import ./design { Design, ElementId, GroupId, KeyId, home }
import ./recordings { Recordings, StopId }
import ./titles { Titles }
import ./visits { Trail }

// Where the highlight can be. An extra stop may be renumbered, so it's known by one of its stops.
pub type Spot = designed(ElementId) | extra(StopId)

pub fn Spot.element(self) -> ElementId? {
  if self is :designed(id) { id } else { none }
}

// A key on a spot: whenever it's pressed, whenever it should go to one member of a group, or just
// at one press.
pub data Cause { from: Spot, key: KeyId, member: ElementId? = none, only_at: Size? = none }

// A faulty key may lead to a group too, and so to whichever member that remembers.
pub type Lead = spot(Spot) | group(GroupId)

// Where a key leads, if the design says otherwise or says nothing.
pub type Deviations = Map<Cause, Lead>

// What an app may do that isn't a fault, but makes its recordings say less.
pub data Habits {
  // A number may go to another element once its screen is left, so it holds for just one visit.
  reuses_numbers: Bool = false,

  // An element that has no label in the design may show one that another has.
  borrows_labels: Bool = false,

  // Films may change places, so a title doesn't say where a way back landed.
  reorders_rows: Bool = true,
}

// Those that leave the most evidence come first.
pub const all_habits: List<Habits> = [
  Habits {},
  Habits { borrows_labels: true },
  Habits { reuses_numbers: true },
  Habits { reuses_numbers: true, borrows_labels: true },
]

data Step {
  spot: Spot,
  stretch_start: Size,
  visit_start: Size,
  seen_before: Size?,  // The previous sighting of the same designed element.
}

// What the sightings are, from the first up to where it has got. They're in stretches, each of
// which begins with a session or where the trace was resumed, and needn't agree with those before
// it.
pub type Trace {
  design: read Design,
  recordings: read Recordings,
  pub readonly habits: Habits,
  pub readonly trail: Trail,
  steps: List<Step> = [],
  last_seen: SideTable<ElementId, Size?>,
  titles: Titles,                // None are noted if rows may be reordered.
  pub readonly effort: Int = 0,  // How many sightings it has tried, counting those that it forgot.
}

pub fn Trace.new(design: Design, recordings: Recordings, habits: Habits = Habits {}) -> Trace {
  Trace {
    design,
    recordings,
    habits,
    trail: Trail(design),
    last_seen: SideTable<ElementId, Size?>.filled(design.elements, none),
    titles: Titles(design, recordings),
  }
}

// Returns how many sightings have been accounted for, which is also the position of the next.
pub fn Trace.reach(self) -> Size { @steps.size }

pub fn Trace.is_complete(self) -> Bool { @reach() == @recordings.sightings.size }

pub fn Trace.spots(self) -> List<Spot> { @steps.map(step => step.spot) }

// Returns none at the start of a session.
pub fn Trace.cause_of(self, sighting: Size) -> Cause? {
  key = try @recordings.sightings[sighting].key
  Cause { from: @steps[sighting - 1].spot, key }
}

// Returns the same, but just for the member that's expected. That's none unless it's a move to a
// group.
pub inline fn Trace.cause_for_member(self, sighting: Size) -> Cause? {
  if @design.groups.is_empty() { return none }
  member = @trail.history.member(try @group_entered(sighting), sighting - 1)
  Cause { ..try @cause_of(sighting), member }
}

// Returns the group that the design has this press lead to.
pub fn Trace.group_entered(self, press: Size) -> GroupId? {
  cause = try @cause_of(press)
  :group(group) = @design.elements[try cause.from.element()].targets[cause.key] else return none
  group
}

// Goes on to the end of the recordings, or to the first sighting that doesn't fit, or to a key on
// an extra stop that `deviations` doesn't have.
pub fn Trace.follow(edit self, deviations: Deviations) {
  while not @is_complete() {
    next = @next_spot(deviations) else return
    @effort += 1
    if not @fits(next) { return }
    @push(next)
  }
}

// Returns where the next key leads, or none if it's on an extra stop and `deviations` doesn't say.
pub inline fn Trace.next_spot(self, deviations: Deviations) -> Spot? {
  cause = @cause_of(@reach()) else return :designed(home)
  if deviations.get(Cause { ..cause, only_at: @reach() }) is some(lead) { return @landing(lead) }
  if @cause_for_member(@reach()) is some(narrow) and deviations.get(narrow) is some(lead) {
    return @landing(lead)
  }

  @landing(deviations.get(cause) else return @designed_outcome(@reach()))
}

// Returns where the next key would land, if it led there.
pub inline fn Trace.landing(self, lead: Lead) -> Spot {
  match lead {
    :spot(spot) => spot
    :group(group) => :designed(@trail.history.member(group, @reach() - 1))
  }
}

// Takes the next sighting for this spot, whatever its title says. Returns false if its number or a
// designed label rules that out.
pub fn Trace.try_step(edit self, spot: Spot) -> Bool {
  @effort += 1
  if not @fits_but_for_title(spot) { return false }
  @push(spot)
  true
}

// Begins a stretch, in which the next sighting is of this spot whether it fits or not, and follows
// on.
pub fn Trace.resume(edit self, spot: Spot, deviations: Deviations) {
  @effort += 1
  @push(spot, is_resumed: true)
  @follow(deviations)
}

// Returns where the next sighting's stretch began.
pub fn Trace.stretch_start(self) -> Size {
  at = @reach()
  if @recordings.sightings[at].key is none { at } else { @steps[at - 1].stretch_start }
}

pub inline fn Trace.designed_outcome(self, press: Size) -> Spot? {
  from = try @steps[press - 1].spot.element()
  match @design.elements[from].targets[@recordings.key_of(press)] {
    :stays => :designed(from)
    :element(to) => :designed(to)
    :group(group) => :designed(@trail.history.member(group, press - 1))
    :opener => @steps[@trail.opener_at(press - 1) else panic("only a dialog has an opener")].spot
  }
}

// Returns the next key and the element that it should lead to, if it's a way back.
pub fn Trace.way_back(self) -> (Cause, ElementId)? {
  cause = try @cause_of(@reach())
  from = try cause.from.element()
  if not @design.elements[from].targets[cause.key].is_way_back() { return none }
  (cause, try (try @designed_outcome(@reach())).element())
}

// Returns what the next sighting is by its title, if it's the end of a way back.
pub fn Trace.landing_by_title(self) -> ElementId? {
  if @habits.reorders_rows or @label() is none { return none }
  (_, opener) = try @way_back()
  @titles.landing(@reach(), opener)
}

// An extra stop often just gets in the way of a move. Given that the highlight is on one, this
// returns where the next key would then lead: onward if it's the same key, and otherwise back.
pub fn Trace.way_out(self) -> Spot? {
  var entry = @reach() - 1
  while @steps[entry - 1].spot == @steps[entry].spot { entry -= 1 }
  is_same_key = @recordings.key_of(entry) == @recordings.key_of(@reach())
  if is_same_key { @designed_outcome(entry) } else { @steps[entry - 1].spot }
}

// Returns what the next sighting is, if its stop has been seen before in its stretch.
pub fn Trace.known_spot(self) -> Spot? {
  if @habits.reuses_numbers { return none }
  sighting = @recordings.sightings[@reach()]
  var before = try sighting.same_number
  if @recordings.sightings[before].stop != sighting.stop {
    before = @recordings.stops[sighting.stop].first_sighting
  }

  if @stretch_start() <= before < @reach() { @steps[before].spot } else { none }
}

// Returns the next sighting's label, which may have been recorded with its number on another line.
pub fn Trace.label(self) -> Str? {
  if @habits.reuses_numbers { return @recordings.label_at(@reach()) }
  if @recordings.stop_at(@reach()).label is some(label) { label } else { none }
}

pub fn Trace.can_show(self, element: ElementId) -> Bool {
  @design.can_show(element, @label(), @habits.borrows_labels)
}

// Says whether the next sighting could be of this spot.
pub fn Trace.fits(self, spot: Spot) -> Bool {
  if @landing_by_title() is some(element) and spot != :designed(element) { return false }
  @fits_but_for_title(spot)
}

fn Trace.fits_but_for_title(self, spot: Spot) -> Bool {
  match spot {
    :designed(element) if @habits.reuses_numbers => @fits_in_visit(element)
    :designed(element) => @fits_element(element)
    :extra(stop) => @fits_extra(stop)
  }
}

// Within a visit, each number is one element and each element has one number.
fn Trace.fits_in_visit(self, element: ElementId) -> Bool {
  at = @reach()
  if not @can_show(element) { return false }

  visit_start = @visit_start(:designed(element))
  if @recordings.sightings[at].same_number is some(before) and before >= visit_start {
    return @steps[before].spot == :designed(element)
  }

  not (@last_seen[element] is some(seen) and seen >= visit_start)
}

fn Trace.fits_element(self, element: ElementId) -> Bool {
  stop = @recordings.stop_at(@reach())
  may_be = if @known_spot() is some(known) {
    known.element() == element
  } else {
    @can_show(element)
  }

  if not may_be { return false }

  // An element has one number throughout a visit, and only a dialog can have one for each opener.
  before = @last_seen[element] else return true
  if before < @stretch_start() { return true }
  is_renumbered = before < @visit_start(:designed(element))
    and (before < stop.first_sighting or @design.is_in_dialog(element))
  is_renumbered or @recordings.stop_at(before).number == stop.number
}

fn Trace.fits_extra(self, extra: StopId) -> Bool {
  at = @reach()
  if @steps[at - 1].spot == :extra(extra) and @recordings.changes_number(at) { return false }
  if @known_spot() is some(known) { return known is :extra(_) }
  if @habits.reuses_numbers
      and @recordings.sightings[at].same_number is some(before)
      and before >= @steps[at - 1].visit_start {
    return @steps[before].spot == :extra(extra)
  }

  label = @label() else return true
  @design.with_label(label).is_empty() or @recordings.stops[extra].label == label
}

// Returns where the next sighting's visit began, if it's of this spot.
fn Trace.visit_start(self, spot: Spot) -> Size {
  at = @reach()
  is_same_visit = @recordings.sightings[at].key is not none
    and spot is :designed(to)
    and @steps[at - 1].spot is :designed(from)
    and @design.elements[from].screen == @design.elements[to].screen
  if is_same_visit { @steps[at - 1].visit_start } else { at }
}

fn Trace.push(edit self, spot: Spot, is_resumed: Bool = false) {
  at = @reach()
  first = @recordings.stop_at(at).first_sighting
  was_outside = not @habits.reuses_numbers and first < at and @trail.opener_at(first) is none
  @trail.push(@design, @recordings.sightings[at].key, spot.element(), was_outside)
  if not @habits.reorders_rows and @label() is not none and spot is :designed(id) {
    @titles.note(at, id)
  }

  @steps.push(Step {
    spot: if is_resumed { spot } else { @known_spot() else spot },
    stretch_start: if is_resumed { at } else { @stretch_start() },
    visit_start: if is_resumed { at } else { @visit_start(spot) },
    seen_before: if spot is :designed(id) { replace(edit @last_seen[id], at) } else { none },
  })
}

pub fn Trace.restart(edit self, habits: Habits) {
  @rewind(0)
  @habits = habits
}

// Forgets all but the first `reach` sightings.
pub fn Trace.rewind(edit self, reach: Size) {
  for step in reverse @steps[reach..] {
    if step.spot is :designed(id) { @last_seen[id] = step.seen_before }
  }

  @steps.truncate(reach)
  @trail.truncate(reach)
  @titles.rewind(reach)
}
