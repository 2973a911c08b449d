// A plain model of README.md's rules for a whole harbor, and the scripts that it's compared on. It
// shares no code with the server. It keeps every sighting, and looks back through them for a run.
import time
import ./helpers { track_time, with_checksum }

// ## What's generated

pub table Boat | index: Size | ferry: Str {
  tacoma       | 0           | "Tacoma"
  yakima       | 1           | "Yakima"
}

// Everything is on one meridian, and is given in meters north of 47°. No edge is near a place, so
// the model needn't round as the server does.
table Place  | meters: Int {
  west_berth | 1_000
  west_edge  | 1_060
  between    | 1_120
  east_berth | 1_240
  open_sea   | 3_000
}

table Circle | center: Int | radius: Int | margin: Int {
  west       | 1_000       | 30          | 50
  west_tight | 1_000       | 30          | 10
  west_wide  | 1_000       | 150         | 120
  east       | 1_240       | 130         | 20
  east_small | 1_240       | 50          | 200
}

type Pier = first | second | third

// The time from one fix to the next. Some are just at, and just over, each max_gap_seconds.
table Pace | ms: Int {
  second   | 1_000
  quick    | 400
  slow     | 3_000
  slower   | 3_001
  minute   | 60_000
  late     | 60_001
  rare     | 90_000
  repeated | 0
  backward | -1_500
}

table Settings | fixes: Int | seconds: Int | max_gap_seconds: Int {
  least        | 2          | 0            | 60
  hasty        | 3          | 2            | 3
  usual        | 5          | 10           | 60
  patient      | 2          | 100          | 90
  thirds       | 4          | 4            | 60
}

type Count = Int where 1 <= it <= 12

type Step =
  | stay(Boat, Place, Count, Pace)
  | cross(Boat, Place)  // A stay that confirms its side, so that most scripts have events.
  | wobble(Boat, Place, Place, Count)
  | slip(Boat, Place, Pace)  // One sentence whose time doesn't move the boat's own clock.
  | resend(Boat, Count)
  | redraw(Pier, Circle?)
  | lay_up(Boat)

type Steps = List<Step> where it.size <= 24

pub data Plan { settings: Settings, start: (Place, Place), steps: Steps }

// ## The script that a plan makes

// What a test does to the server. `log` and `trips` are all that there should then be.
pub type Action =
  | use_harbor(json: Text)
  | lay_up(Boat)
  | send(Boat, lines: List<Text>, log: List<Text>, trips: List<Trip>)

// A trip as the office is sent it.
pub data Trip { start: Moment, line: Text }

pub fn script(plan: Plan) -> List<Action> {
  var model = Model { settings: plan.settings }
  var actions: List<Action> = [:use_harbor(model.harbor_json())]
  opening: List<Step> = [:cross(:tacoma, plan.start.0), :cross(:yakima, plan.start.1)]
  for step in opening + plan.steps { actions.push(model.play(step)) }
  actions
}

// An event as the model lists it.
pub fn event_text(ferry: Str, direction: Str, terminal: Str, at: Moment) -> Text {
  "{ferry} {direction} {terminal} {(at - track_time(0)).ms()}"
}

// ## The model

data Report { ms: Int, place: Place }
type Seen = within | near | far
data Sighting { ms: Int, seen: Seen }

// One boat's sightings at one pier, since its side there was last confirmed, and before that.
data Record { is_there: Bool? = none, sightings: List<Sighting> = [], earlier: List<Sighting> = [] }

data Entry { boat: Boat, is_arrival: Bool, pier: Pier, ms: Int, after_ms: Int }

type Model {
  settings: Settings,
  circles: [Circle?; 3] = [Circle.west, Circle.east, Circle.west_wide],
  sent: [List<Report>; 2] = [[], []],
  clocks: [Int; 2] = [0, 0],
  counted: [List<Report>; 2] = [[], []],
  in_doubt: [Report?; 2] = [none, none],
  counted_at_layup: [Size; 2] = [0, 0],  // These still make older fixes old, but bear none out.
  last_judged_by: [[Circle?; 3]; 2] = [[none, none, none], [none, none, none]],
  records: Map<(Boat, Pier), Record> = Map(),
  log: List<Entry> = [],
  layups: List<(Boat, Size)> = [],  // Each with the size that the log had then.
}

fn Model.play(edit self, step: Step) -> Action {
  match step {
    :stay(boat, place, count, pace) => @sail(boat, List.filled(count, place), pace.ms)
    :cross(boat, place) => {
      @sail(boat, List.filled(@settings.fixes + 1, place), @settings.max_gap_seconds * 1_000)
    }
    :wobble(boat, one, other, count) => @sail(boat, [one, other].repeat(count), 1_000)
    :slip(boat, place, pace) => {
      @send(boat, [Report { ms: @clocks[boat.index] + 2 * pace.ms, place }])
    }
    :resend(boat, count) => @send(boat, copy @sent[boat.index].last_items(count * 3))
    :redraw(pier, circle) => {
      @circles[Int(pier)] = circle
      :use_harbor(@harbor_json())
    }
    :lay_up(boat) => {
      @records.retain(((whose, _), _) => whose != boat)
      @in_doubt[boat.index] = none
      @counted_at_layup[boat.index] = @counted[boat.index].size
      @layups.push((boat, @log.size))
      :lay_up(boat)
    }
  }
}

fn Model.sail(edit self, boat: Boat, places: [Place], pace_ms: Int) -> Action {
  from = @clocks[boat.index]
  @clocks[boat.index] += places.size * pace_ms
  @send(boat, List.filled_by(places.size, i => Report {
    ms: from + (i + 1) * pace_ms,
    place: places[i],
  }))
}

fn Model.send(edit self, boat: Boat, take reports: List<Report>) -> Action {
  for report in reports {
    @hear(boat, report)
    @sent[boat.index].push(report)
  }

  :send(boat, reports.map(report => sentence(report)), @log.map(entry => entry.text()), @trips())
}

fn Model.hear(edit self, boat: Boat, report: Report) {
  max_gap_ms = @settings.max_gap_seconds * 1_000
  if @counted[boat.index].any(earlier => earlier.ms >= report.ms) { return }
  if @in_doubt[boat.index] is some(doubtful) {
    if report.ms == doubtful.ms { return }
    if doubtful.ms < report.ms <= doubtful.ms + max_gap_ms { @judge(boat, doubtful) }
    @in_doubt[boat.index] = none
  }

  in_service = @counted[boat.index][@counted_at_layup[boat.index]..]
  if in_service.any(earlier => report.ms <= earlier.ms + max_gap_ms) {
    @judge(boat, report)
  } else {
    @in_doubt[boat.index] = report
  }
}

fn Model.judge(edit self, boat: Boat, report: Report) {
  @counted[boat.index].push(report)

  var departures = List<Entry>(), arrivals = List<Entry>()
  for pier in Pier.all {
    circle = @circles[Int(pier)] else continue
    edit record = @records.get_or_insert((boat, pier), Record {})
    if @last_judged_by[boat.index][Int(pier)] != circle { record = Record {} }
    seen = circle.sees(report.place)
    record.sightings.push(Sighting { ms: report.ms, seen })
    if seen is :near or record.is_there == (seen is :within) { continue }

    began = @settings.confirmed_since(record.sightings) else continue
    all_sightings = record.earlier + record.sightings
    if record.is_there is not none {
      after = all_sightings.last_where(it => it.ms < began and it.seen != seen)
        else panic("the boat was never on the other side")
      entry = Entry { boat, is_arrival: seen is :within, pier, ms: began, after_ms: after.ms }
      if entry.is_arrival { arrivals.push(entry) } else { departures.push(entry) }
    }

    record = Record { is_there: seen is :within, earlier: all_sightings }
  }

  @last_judged_by[boat.index] = @circles
  @log += departures + arrivals
}

fn Circle.sees(self, place: Place) -> Seen {
  past_edge = (place.meters - @center).abs() - @radius
  if past_edge <= 0 { :within } else if past_edge <= @margin { :near } else { :far }
}

// Returns when the run that ends with the last sighting began, if it's long enough.
fn Settings.confirmed_since(self, sightings: [Sighting]) -> Int? {
  latest = sightings[sightings.size - 1]
  var began = latest.ms, next_heard = latest.ms, fixes = 0

  // These are in milliseconds times `fixes` - 1, so that the limit on a step is a whole number.
  var length = 0, walked = 0
  for sighting in reverse sightings {
    if next_heard - sighting.ms > @max_gap_seconds * 1_000 { break }
    walked += min((next_heard - sighting.ms) * (@fixes - 1), @seconds * 1_000)
    next_heard = sighting.ms
    if sighting.seen is :near and latest.seen is :within { continue }
    if sighting.seen != latest.seen { break }
    began = sighting.ms
    length = walked
    fixes += 1
  }

  if fixes >= @fixes and length >= @seconds * 1_000 * (@fixes - 1) { began } else { none }
}

fn Entry.text(self) -> Text {
  direction = if @is_arrival { "arrival" } else { "departure" }
  event_text(@boat.ferry, direction, @pier.name, moment(@ms))
}

fn moment(ms: Int) -> Moment { track_time(0) + Duration.from_ms(ms) }

// ## Trips, as the office would pair them by hand

fn Model.trips(self) -> List<Trip> {
  var by_first_event = List<(Int, Trip)>()
  for boat in Boat.all {
    own = List.filled_by(@log.size, at => at).filter(at => @log[at].boat == boat)
    var i = 0
    while i < own.size {
      first = @log[own[i]]
      is_whole = not first.is_arrival
        and own.get(i + 1) is some(next)
        and @log[next].is_arrival
        and @log[next].ms >= first.ms
        and not @was_laid_up(boat, own[i], next)
      line = if first.is_arrival {
        @trip_line(boat, none, none, own[i])
      } else {
        @trip_line(boat, own.get(i - 1), own[i], if is_whole { own.get(i + 1) } else { none })
      }

      by_first_event.push((own[i], Trip { start: moment(first.ms), line }))
      i += if is_whole { 2 } else { 1 }
    }
  }

  by_first_event.sorted_by(((at, trip)) => (trip.start, at)).map(it => it.1)
}

// Whether that happened between these two positions in the log.
fn Model.was_laid_up(self, boat: Boat, earlier: Int, later: Int) -> Bool {
  @layups.any(((whose, logged)) => whose == boat and earlier < logged <= later)
}

// These are positions in the log.
fn Model.trip_line(self, boat: Boat, before: Int?, departure: Int?, arrival: Int?) -> Text {
  var seconds = "null", silent = "null", stay = "null"
  if departure is some(left) and arrival is some(came) {
    seconds = "{(@log[came].ms - @log[left].ms) / 1_000}"
    stretch = @counted[boat.index].filter(it => @log[left].after_ms <= it.ms <= @log[came].ms)
    steps = List.filled_by(stretch.size - 1, i => stretch[i + 1].ms - stretch[i].ms)
    silent = "{steps.filter(step => step > @settings.max_gap_seconds * 1_000).sum() / 1_000}"
  }

  if departure is some(left) and before is some(came) and not @was_laid_up(boat, came, left) {
    if @log[came].is_arrival and @log[came].pier == @log[left].pier {
      stay = "{(@log[left].ms - @log[came].ms) / 1_000}"
    }
  }

  ends = "\"departure\":{@end_json(departure)},\"arrival\":{@end_json(arrival)}"
  figures = "\"seconds\":{seconds},\"silent_seconds\":{silent},\"stay_seconds\":{stay}"
  "\{\"ferry\":\"{boat.ferry}\",{ends},{figures}}"
}

fn Model.end_json(self, position: Int?) -> Text {
  at = position else return "null"
  times = "\"time\":\"{moment(@log[at].ms)}\",\"after\":\"{moment(@log[at].after_ms)}\""
  "\{\"number\":{at + 1},\"terminal\":\"{@log[at].pier.name}\",{times}}"
}

// ## What the server is given

const meters_per_degree = 111_195.0

fn Model.harbor_json(self) -> Text {
  terminals = Pier.all.filter_map(pier => {
    circle = try @circles[Int(pier)]
    latitude = 47.0 + F64(circle.center) / meters_per_degree
    """
      \{"name":"{pier.name}","latitude":{latitude},"longitude":-122.3,
      "radius_meters":{circle.radius},"margin_meters":{circle.margin}}
      """
  })

  """
    \{"terminals":[{terminals.join(",")}],"confirmation":\{"fixes":{@settings.fixes},
    "seconds":{@settings.seconds},"max_gap_seconds":{@settings.max_gap_seconds}}}
    """
}

fn sentence(report: Report) -> Text {
  at = moment(report.ms)
  (date, clock) = (time.date(at), time.time_of_day(at))
  ddmmyy = (date.day * 10_000 + date.month * 100 + date.year % 100).zero_pad(6)
  hhmmss = (clock.hour * 10_000 + clock.minute * 100 + clock.second).zero_pad(6)
  minutes = (F64(report.place.meters) / meters_per_degree * 60.0).to_fixed(5)
  with_checksum("GNRMC,{hhmmss}.{clock.ms.zero_pad(3)},A,470{minutes},N,12218.0,W,,,{ddmmyy},,,A")
}
