import json
import ./helpers { harbor_json, sentence, sentence_from, Spot, track, track_time }
import ./model
import ./nmea

pub fn new_state() -> State { State {} }

pub fn record(edit state: State, name: Str, lines: [Text], terminals: Str = harbor_json) -> Size {
  state.record(name, lines.map(line => nmea.parse(line)), json.decode<Harbor>(terminals))
}

fn log_of(state: State) -> List<Text> {
  state.events_after(0, 10_000).map(((_, event)) => {
    "{event.ferry} {event.direction.name} {event.terminal} {(event.time - track_time(0)).seconds()}"
  })
}

fn log_after(lines: [Text]) -> List<Text> {
  var state = State {}
  _ = record(edit state, "Tacoma", lines)
  log_of(state)
}

// Calls `check` after each of the plan's sends, with the log and the trips that the model expects.
pub fn play(plan: model.Plan, check: fn(State, [Text], [model.Trip])) {
  var state = State {}, terminals = ""
  for action in model.script(plan) {
    match action {
      :use_harbor(file) => terminals = file
      :lay_up(boat) => state.lay_up(boat.ferry)
      :send(boat, lines, log, trips) => {
        _ = record(edit state, boat.ferry, lines, terminals)
        check(state, log, trips)
      }
    }
  }
}

// ## Recording

test "each ferry is followed by itself" {
  var state = State {}
  _ = record(edit state, "Tacoma", track([(:pier, 20), (:sea, 20)]))
  _ = record(edit state, "Yakima", track([(:sea, 15), (:pier, 20)]))
  _ = record(edit state, "Tacoma", track([(:far, 20)], from: 40))
  expect log_of(state)
    == ["Tacoma departure Pier 20", "Yakima arrival Pier 15", "Tacoma arrival Far 40"]
  expect state.events_after(1, 1).map(it => it.0) == [2]
}

test "a ferry that reappears at another terminal leaves the old one first" {
  var state = State {}
  _ = record(edit state, "Tacoma", track([(:far, 20)]) + track([(:pier, 20)], from: 900))
  expect log_of(state) == ["Tacoma departure Far 900", "Tacoma arrival Pier 900"]
}

// For each event, the ferry's seconds of silence by its `after`, and by its own time.
fn silences(state: State) -> List<(Int?, Int)> {
  state.events_after(0, 100).map(((_, it)) => (it.after?.silence.seconds(), it.silence.seconds()))
}

test "a step is silence, in full, only if it's longer than max_gap_seconds" {
  var state = State {}
  _ = record(edit state, "Tacoma", track([(:pier, 20)]) + track([(:sea, 20)], from: 79))
  _ = record(edit state, "Tacoma", track([(:far, 20)], from: 159) + track([(:sea, 20)], from: 300))
  expect silences(state) == [(0, 0), (0, 61), (61, 183)]
}

test "a step is judged by max_gap_seconds as it is when the later fix counts" {
  patient = harbor_json.replace(`]}`, `],"confirmation":{"max_gap_seconds":100}}`)
  var state = State {}
  _ = record(edit state, "Tacoma", track([(:pier, 20)]) + track([(:sea, 1)], from: 99))
  _ = record(edit state, "Tacoma", track([(:sea, 20)], from: 100), patient)
  _ = record(edit state, "Tacoma", track([(:far, 20)], from: 199))
  expect silences(state) == [(0, 0), (0, 80)]
}

// ## Resends and wrong times

test "a resent fix doesn't help to confirm a crossing" {
  var state = State {}
  _ = record(edit state, "Tacoma", track([(:pier, 20), (:sea, 1)]))
  expect record(edit state, "Tacoma", track([(:sea, 1)], from: 40).repeat(9)) == 8
  expect log_of(state).is_empty()
}

test "a fix stays in doubt while it, or older ones, are sent again" {
  var state = State {}
  sent = track([(:pier, 20)]) + track([(:sea, 1)], from: 900)
  expect record(edit state, "Tacoma", sent + sent) == 21
  _ = record(edit state, "Tacoma", track([(:sea, 10)], from: 901))
  expect log_of(state) == ["Tacoma departure Pier 900"]
}

test "a ferry's very first fix counts only if the next one bears it out" {
  voyage = track([(:pier, 10), (:sea, 11)], from: 100)
  expect log_after(track([(:pier, 1)], from: 40) + voyage) == ["Tacoma departure Pier 110"]
  expect log_after(track([(:pier, 1)], from: 39) + voyage).is_empty()
}

test "two wrong times that agree are believed, unless a real fix comes between them" {
  voyage = track([(:pier, 20), (:sea, 20)])
  wrong = track([(:pier, 2)], from: 900)
  expect log_after(voyage[..15] + wrong + voyage[15..]).is_empty()
  expect log_after(voyage[..15] + wrong[..1] + voyage[15..16] + wrong[1..] + voyage[16..])
    == ["Tacoma departure Pier 20"]
}

// ## Generated tracks

type Seconds = Int where 1 <= it <= 14
type Stays = List<(Spot, Seconds)> where it.size <= 20

// This is README.md's rule for a track with a fix every `pace` seconds, written without any state
// but the side: look ahead from each fix for a run that confirms the other one. It measures a run
// from end to end, with no limit on a step and no doubt, since neither may matter at a steady rate.
fn expected_at_pier(spots: [Spot], pace: Int = 1) -> List<Text> {
  if pace > 60 { return [] }

  var events = List<Text>(), is_there = false, at = 0
  while at < spots.size {
    run = if is_there { departing_run(spots[at..], pace) } else { arriving_run(spots[at..], pace) }
    if run is some(size) {
      events.push("Tacoma {if is_there { "departure" } else { "arrival" }} Pier {at * pace}")
      is_there = not is_there
    }

    at += run else 1
  }

  events
}

fn departing_run(spots: [Spot], pace: Int) -> Int? {
  size = max(5, 10.ceil_div(pace) + 1)
  if spots.first_items(size).count(spot => spot is :sea | :far_margin | :far) == size {
    size
  } else {
    none
  }
}

fn arriving_run(spots: [Spot], pace: Int) -> Int? {
  var inside = List<Int>()
  for at, spot in spots {
    if spot is :sea | :far_margin | :far { return none }
    if spot is :pier | :pier_inner { inside.push(at) }
    if inside.first() != 0 { return none }
    if inside.size >= 5 and inside[inside.size - 1] * pace >= 10 { return at + 1 }
  }

  none
}

test "the log matches a plain model, however much is resent" (stays: Stays, rewinds: List<u8>) {
  var spots = List.filled(11, Spot.sea)
  for (spot, seconds) in stays { spots.grow_by(seconds, spot) }
  lines = track(spots.map(spot => (spot, 1)))

  var state = State {}
  for at in 0..lines.size by 7 {
    rewind = Int(rewinds.get(at / 7) else 0)
    _ = record(edit state, "Tacoma", lines[..min(at + 7, lines.size)].last_items(7 + rewind))
  }

  expect log_of(state).filter(line => line.contains("Pier")) == expected_at_pier(spots)
}

test "a ferry that reports at a steady rate has its runs measured from end to end" (stays: Stays) {
  pace = each(2, 3, 7, 60, 61)
  var spots = List.filled(11, Spot.sea)
  for (spot, fixes) in stays { spots.grow_by(fixes, spot) }
  log = log_after(List.filled_by(spots.size, at => sentence(spots[at], track_time(at * pace))))
  expect log.filter(line => line.contains("Pier")) == expected_at_pier(spots, pace)
}

// How far a wrong time is ahead of the fix that follows it.
table Slip     | seconds: Int {
  just_too_far | 61
  minutes      | 240
  day          | 86_400
}

// Fixes a second apart, which may begin after a long silence.
data Leg { spot: Spot, fixes: Seconds, follows_silence: Bool }

type Legs = List<Leg> where it.size <= 8

test "wherever a lone wrong time falls, it costs no more than a fix that was in doubt" (
  legs: Legs,
  slip: Slip,
  wrong_spot: Spot,
) {
  var lines = List<Text>(), seconds = List<Int>()
  for leg in legs + [Leg { spot: :sea, fixes: 11, follows_silence: false }] {
    from = (seconds.last() else 0) + if leg.follows_silence { 61 } else { 1 }
    lines += track([(leg.spot, leg.fixes)], from)
    seconds += List.filled_by(leg.fixes, i => from + i)
  }

  for at, second in seconds {
    wrong = sentence(wrong_spot, track_time(second + slip.seconds))
    follows_doubt = at == 1 or (at > 1 and seconds[at - 1] - seconds[at - 2] > 60)
    spared = lines[..if follows_doubt { at - 1 } else { at }]
    expect log_after(lines[..at] + [wrong] + lines[at..]) == log_after(spared + lines[at..])
  }
}

// ## The harbor file

test "a terminal that's added around a ferry, or taken away from it, makes no event" {
  var state = State {}
  _ = record(edit state, "Tacoma", track([(:pier, 20)]))
  renamed = harbor_json.replace("Pier", "New")
  _ = record(edit state, "Tacoma", track([(:pier, 20), (:sea, 20)], from: 20), renamed)
  expect log_of(state) == ["Tacoma departure New 40"]
}

// Between them, these put each spot near Pier on either side of an edge.
table Drawing | fields: Str {
  usual       | `"latitude":47.609,"longitude":-122.3,"radius_meters":200`
  smaller     | `"latitude":47.609,"longitude":-122.3,"radius_meters":20`
  larger      | `"latitude":47.609,"longitude":-122.3,"radius_meters":22000`
  wider       | `"latitude":47.609,"longitude":-122.3,"radius_meters":200,"margin_meters":22000`
  moved_north | `"latitude":48,"longitude":-122.3,"radius_meters":200`
  moved_west  | `"latitude":47.609,"longitude":-122.4,"radius_meters":200`
}

fn harbor_with(drawing: Drawing?) -> Text {
  fields = drawing?.fields else return `{"terminals":[]}`
  "\{\"terminals\":[\{\"name\":\"Pier\",{fields}}]}"
}

// The ferry moves only while the terminal is out of the harbor file.
type Period = lies_still(Drawing, Seconds) | moves_unseen(Spot)

test "any change to a terminal's center, radius or margin starts it afresh" {
  drawing = each(Drawing.all)
  var state = State {}
  _ = record(edit state, "Tacoma", track([(:pier, 12)]), harbor_with(:usual))

  // This is beyond every drawing's margin.
  gone = List.filled_by(12, i => sentence_from("4700.000", track_time(12 + i)))
  _ = record(edit state, "Tacoma", gone, harbor_with(drawing))
  expect log_of(state).size == if drawing is :usual { 1 } else { 0 }
}

test "no edits of the harbor file log a ferry that no terminal saw move" (
  start: Spot,
  periods: List<Period>,
) {
  var state = State {}, spot = start, from = 0
  for period in periods {
    (drawing, seconds): (Drawing?, Int) = match period {
      :lies_still(drawn, count) => (drawn, count)
      :moves_unseen(to) => {
        spot = to
        (none, 1)
      }
    }

    _ = record(edit state, "Tacoma", track([(spot, seconds)], from), harbor_with(drawing))
    from += seconds
  }

  expect log_of(state).is_empty()
}

test "a whole harbor's log matches the model, whatever its settings" (plan: model.Plan) {
  play(plan, (state, expected, _) => {
    expect state.events_after(0, 10_000).map(((_, event)) => {
      model.event_text(event.ferry, event.direction.name, event.terminal, event.time)
    }) == expected
  })
}

// ## Layups

test "a ferry that's moved while it's laid up logs no crossing, and is followed from there" {
  var state = State {}
  for name in ["Tacoma", "Yakima"] { _ = record(edit state, name, track([(:pier, 20)])) }
  state.lay_up("Tacoma")
  for name in ["Tacoma", "Yakima"] {
    _ = record(edit state, name, track([(:far, 20), (:sea, 20)], from: 900))
  }

  expect log_of(state) == [
    "Tacoma departure Far 920",
    "Yakima departure Pier 900",
    "Yakima arrival Far 900",
    "Yakima departure Far 920",
  ]
}

test "a layup forgets a run that's under way, and a fix that's in doubt" {
  // It takes all eleven fixes to confirm that the ferry is at sea, and so can arrive.
  (from, fixes_before) = each((20, 5), (900, 1))
  lines = track([(:pier, 20)]) + track([(:sea, 11), (:far, 11)], from)
  var state = State {}
  _ = record(edit state, "Tacoma", lines[..20 + fixes_before])
  state.lay_up("Tacoma")
  _ = record(edit state, "Tacoma", lines[20 + fixes_before..])
  expect log_of(state).is_empty()
}

test "the first fix after a layup is in doubt, however soon it comes" {
  var state = State {}
  _ = record(edit state, "Tacoma", track([(:pier, 20)]))
  state.lay_up("Tacoma")
  wrong = track([(:far, 1)], from: 70)
  _ = record(edit state, "Tacoma", wrong + track([(:far, 11), (:sea, 11)], from: 20))
  expect log_of(state) == ["Tacoma departure Far 31"]
}

test "sentences that are resent after a layup don't repeat an event, or undo the layup" {
  sent = track([(:pier, 20), (:sea, 20), (:pier, 20)])
  var state = State {}
  _ = record(edit state, "Tacoma", sent)
  state.lay_up("Tacoma")
  _ = record(edit state, "Tacoma", sent[each(0, 45)..] + track([(:far, 20)], from: 900))
  expect log_of(state) == ["Tacoma departure Pier 20", "Tacoma arrival Pier 40"]
}

fn track_of(stays: Stays, from: Int) -> List<Text> {
  track(stays.map(((spot, seconds)) => (spot, Int(seconds))), from)
}

test "after a layup, later fixes log just what they would for a new ferry" (
  before: Stays,
  after: Stays,
  first_fix_ahead: u8,
) {
  var state = State {}
  sent = track_of(before, from: 0)
  _ = record(edit state, "Tacoma", sent)
  earlier = log_of(state)
  state.lay_up("Tacoma")

  lines = track([(:sea, 1)], from: sent.size + first_fix_ahead) + track_of(after, from: sent.size)
  _ = record(edit state, "Tacoma", lines)
  expect log_of(state) == earlier + log_after(lines)
}

// ## Rules

// Returns whether State.rules allows this edit, once a ferry has departed.
fn is_allowed(make_edit: fn(edit State)) -> Bool {
  var before = State {}
  _ = record(edit before, "Tacoma", track([(:pier, 20), (:sea, 20)]))

  var after = copy before, tx = saved_state.fake_tx("", Moment.epoch())
  make_edit(edit after)
  saved_state.run_rules(before, after, edit tx)
  tx.broken_rule is none
}

test "an event can't be changed or removed" {
  expect is_allowed(_ => {})
  expect not is_allowed(state => state.events.remove(1))
  expect not is_allowed(state => _ = state.events.update(1, event => { event.ferry = "Yakima" }))
}

test "a ferry can't forget its latest fix" {
  expect not is_allowed(state => state.ferries.remove("Tacoma"))
  expect not is_allowed(state => state.ferries.put("Tacoma", Ferry.new()))
}
