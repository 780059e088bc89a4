// Recorded sessions: which key was pressed, and where the highlight was afterwards.
import ./design { Design, ElementId, KeyId, home }
import ./lines { Line, Mistake }
import ./tracing { Spot }

pub type SessionId = index of Recordings.sessions
pub type StopId = index of Recordings.stops

pub data Session { file: Text, start: Size }  // `start` is its first sighting.

// A number that the highlight stopped on in one session. It means nothing in any other session. A
// number that's seen with several labels has been reused, and is a separate stop for each.
pub data Stop { session: SessionId, number: Text, label: Text?, first_sighting: Size }

// One line of a recording. A sighting with a key is also called a press: that key took the
// highlight here from the sighting before. One without a key starts a session.
pub data Sighting {
  key: KeyId?,
  stop: StopId,
  line: Int,
  is_labeled: Bool,    // Whether the stop's label is on this very line.
  same_number: Size?,  // The last sighting before it in its session that had its number.
}

pub type Recordings {
  pub readonly sessions: List<Session> = [],
  pub readonly stops: List<Stop> = [],
  pub readonly sightings: List<Sighting> = [],
}

pub fn Recordings.new() -> Recordings { Recordings {} }

pub fn Recordings.stop_at(self, sighting: Size) -> read Stop { @stops[@sightings[sighting].stop] }

// Returns the label on this very line, which doesn't rely on what its number meant elsewhere.
pub fn Recordings.label_at(self, sighting: Size) -> Str? {
  if @sightings[sighting].is_labeled and @stop_at(sighting).label is some(label) {
    label
  } else {
    none
  }
}

pub fn Recordings.key_of(self, press: Size) -> KeyId {
  @sightings[press].key else panic("a press has a key")
}

pub fn Recordings.changes_number(self, press: Size) -> Bool {
  @stop_at(press).number != @stop_at(press - 1).number
}

// Returns FILE:LINE.
pub fn Recordings.source_of(self, sighting: Size) -> Text {
  "{@sessions[@stop_at(sighting).session].file}:{@sightings[sighting].line}"
}

// Returns the recordings as far as this many sightings. Each stop keeps its id and its label.
pub fn Recordings.first(self, sightings: Size) -> Recordings {
  Recordings {
    sessions: @sessions.filter(session => session.start < sightings),
    stops: @stops.filter(stop => stop.first_sighting < sightings),
    sightings: @sightings.first_items(sightings),
  }
}

// The stops that a line may be another sighting of.
type KnownNumbers { latest: Map<Text, StopId> = Map(), labeled: Map<(Text, Text), StopId> = Map() }

pub fn Recordings.add_file(edit self, design: Design, file: Str, text: Str) {
  earlier_sessions = @sessions.size
  var known = KnownNumbers {}, last_seen = Map<Text, Size>()
  lines.for_each(file, text, line => {
    (action, number, label) = read_line(line)
    var key: KeyId? = none
    if action == "start" {
      @sessions.push(Session { file, start: @sightings.size })
      known = KnownNumbers {}
      last_seen.clear()
    } else {
      if @sessions.size == earlier_sessions { fail line.mistake("expected `start NUMBER` first") }
      if design.ignored_keys.has(action) { return }
      key = design.find_key(action)
        else fail line.mistake("`{action}` isn't one of the design's keys")
    }

    // A label that home can't have shows that its number has gone to another element.
    if not design.can_show(home, label)
        and known.latest.get(number) is some(latest)
        and @sightings[@stops[latest].first_sighting].key is none {
      _ = known.latest.swap_remove(number)
    }

    stop = @stop_for(number, label, edit known)
    same_number = last_seen.get(number)
    last_seen[number] = @sightings.size
    @sightings.push(Sighting {
      key,
      stop,
      line: line.number,
      is_labeled: label is not none,
      same_number,
    })
  })

  if @sessions.size == earlier_sessions {
    fail Mistake { file, line: none, message: "the recording has no sessions" }
  }

  for session in @sessions[earlier_sessions..] { @check_start(design, session) }
}

// Returns the key or `start`, the number and the label.
fn read_line(line: Line) -> (Text, Text, Text?) {
  parts: (Text, Text, Text?) = match line.tokens {
    [:word(action), :word(number)] => (action, number, none)
    [:word(action), :word(number), :label(label)] => {
      (action, number, if label.is_empty() { none } else { label })
    }
    else => fail line.mistake("expected a key, a number and perhaps a label in quotes")
  }

  // A number is only ever compared, so it's kept as text and can be of any size.
  digits = parts.1.trim_prefix("-")
  if digits.is_empty() or not digits.bytes.all(byte => byte.is_digit()) {
    fail line.mistake("expected a number, but found `{parts.1}`")
  }

  parts
}

fn Recordings.stop_for(edit self, number: Str, label: Text?, edit known: KnownNumbers) -> StopId {
  latest = known.latest.get(number)
  text = label else { return latest else @add_stop(number, edit known) }

  stop = known.labeled.get((number, text))
    else if latest is some(id) and @stops[id].label is none {
      id
    } else {
      @add_stop(number, edit known)
    }

  @stops[stop].label = text
  known.latest[number] = stop
  known.labeled[(number, text)] = stop
  stop
}

fn Recordings.add_stop(edit self, number: Str, edit known: KnownNumbers) -> StopId {
  stop = StopId(@stops.size)
  session = SessionId(@sessions.size - 1)
  @stops.push(Stop { session, number, label: none, first_sighting: @sightings.size })
  known.latest[number] = stop
  stop
}

// A later line says nothing about the start, since its number may have gone to another element.
fn Recordings.check_start(self, design: Design, session: Session) {
  // A session is refused for where it began only if its `start` line has a label.
  claim if fails { @sightings.get(session.start)?.is_labeled == true }

  label = @label_at(session.start) else return
  if design.can_show(home, label, may_borrow: true) { return }
  fail Mistake {
    file: session.file,
    line: @sightings[session.start].line,
    message: "a session has to start on `{design.elements[home].name}`, not on {lines.quote(label)}",
  }
}

// Says whether a session starts without a label, on a number that later has one that home can't.
pub fn Recordings.obscures_home(self, design: Design) -> Bool {
  @stops.any(stop => {
    start = @sessions[stop.session].start
    not @sightings[start].is_labeled
      and stop.number == @stop_at(start).number
      and not design.can_show(home, stop.label)
  })
}

// Returns the recordings as they would be with this label on each `start` line.
pub fn Recordings.with_start_label(self, start_label: Str) -> Recordings {
  var labeled = Recordings(), known = KnownNumbers {}
  for at, sighting in @sightings {
    if sighting.key is none {
      labeled.sessions.push(@sessions[@stop_at(at).session])
      known = KnownNumbers {}
    }

    label: Str? = if sighting.key is none { start_label } else { @label_at(at) }
    stop = labeled.stop_for(@stop_at(at).number, label, edit known)
    labeled.sightings.push(Sighting { ..sighting, stop, is_labeled: label is not none })
  }

  labeled
}

// Returns the same lines, sorted into stops afresh now that it's known what each is a sighting of.
// Two lines are one stop only if they're of one spot, and that had no other number in between.
pub fn Recordings.separated(self, spots: [Spot]) -> Recordings {
  var separated = Recordings(), known = Map<Spot, KnownNumbers>()
  for at, sighting in @sightings {
    if sighting.key is none {
      separated.sessions.push(@sessions[@stop_at(at).session])
      known.clear()
    }

    number = @stop_at(at).number
    edit of_spot = known.get_or_insert(spots[at], KnownNumbers {})
    if not of_spot.latest.has(number) { of_spot = KnownNumbers {} }
    stop = separated.stop_for(number, @label_at(at), edit of_spot)
    separated.sightings.push(Sighting { ..sighting, stop })
  }

  separated
}
