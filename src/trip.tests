import ./helpers { Spot, track, track_time }
import ./model
import ./state { new_state, play, record }
import ./visit { Contact, Direction }

// An event just after its last fix on the other side. Times are in milliseconds.
fn logged(number: Int, direction: Direction, terminal: Str, ms: Int, silent_ms: Int = 0) -> Logged {
  silence = Duration.from_ms(silent_ms)
  after = Contact { time: Moment.from_ms(ms - 1), silence }
  event = Event { time: Moment.from_ms(ms), ferry: "Tacoma", direction, terminal, silence, after }
  Logged { number, event }
}

fn all_trips(state: State, take listing: Listing, page_size: Size) -> List<Trip> {
  var trips = List<Trip>()
  loop {
    (page, rest) = listing.next_page(state, page_size)
    trips += page
    listing = rest else return trips
  }
}

fn trips_between(state: State, from: Moment, to: Moment) -> List<Trip> {
  all_trips(state, Listing.new(state, Span { from, to }), 100)
}

fn whole_listing(state: State) -> Listing {
  Listing.new(state, Span { from: track_time(-86_400), to: track_time(86_400) })
}

// ## Pairing

test "a departure and the next event are one trip if that's an arrival, and is no earlier" {
  (direction, ms) = (each(Direction.all), each(999, 1_000, 1_001))
  (first, next) = (logged(1, :departure, "A", 1_000), logged(5, direction, each("A", "B"), ms))
  is_pair = direction is :arrival and ms >= 1_000
  expect started_by(first, none, next)?.arrival?.number == if is_pair { some(5) } else { none }
  expect (started_by(next, first, none) is none) == is_pair
}

test "a lone arrival has no figures" {
  arrival = logged(2, :arrival, "A", 5_000)
  expect started_by(arrival, logged(1, :arrival, "A", 0), logged(3, :arrival, "A", 9_000))
    == Trip { ferry: "Tacoma", arrival: arrival.end() }
}

test "durations are worked out exactly, and then rounded down" {
  trip = started_by(
    logged(2, :departure, "A", 2_100, silent_ms: 900),
    logged(1, :arrival, "A", 200),
    logged(3, :arrival, "B", 90_000, silent_ms: 62_800),
  )

  expect trip
    is some(Trip { seconds: some(87), silent_seconds: some(61), stay_seconds: some(1), .. })
}

test "a stay is measured only from an arrival at the same terminal" {
  previous = each(logged(1, :arrival, "B", 0), logged(1, :departure, "A", 0))
  expect started_by(logged(2, :departure, "A", 5_000), previous, none)
    is some(Trip { stay_seconds: none, .. })
}

test "a trip's silence is unknown if its departure's `after` is" {
  var departure = logged(1, :departure, "A", 1_000)
  departure.event.after = none
  expect started_by(departure, none, logged(2, :arrival, "B", 3_000))
    is some(Trip { seconds: some(2), silent_seconds: none, .. })
}

// ## Listing

type PageSize = Int where 1 <= it <= 5

test "the trips match the model, whatever the size of a page" (plan: model.Plan, size: PageSize) {
  play(plan, (state, _, expected) => {
    trips = all_trips(state, whole_listing(state), size)
    expect trips.map(it => json.encode(it)) == expected.map(it => it.line)
  })
}

test "every event is in one trip, and spans that adjoin list what one span would" (
  plan: model.Plan,
) {
  var last = new_state()
  play(plan, (state, _, _) => last = copy state)
  trips = all_trips(last, whole_listing(last), 100)
  numbers = trips.flat_map(it => [it.departure?.number, it.arrival?.number].filter_map(n => n))
  expect numbers.sorted() == List.filled_by(last.last_event_number(), i => i + 1)

  for (_, event) in last.events_after(0, 20) {
    for cut in [event.time, event.time + 1us] {
      early = trips_between(last, track_time(-86_400), cut)
      expect early + trips_between(last, cut, track_time(86_400)) == trips
      expect early.size
        == trips.count(it => (it.departure else it.arrival) is some(end) and end.time < cut)
    }
  }
}

test "a trip never changes, except that a lone departure may gain its arrival" (plan: model.Plan) {
  var seen = List<Trip>()
  play(plan, (state, _, _) => {
    trips = all_trips(state, whole_listing(state), 100)
    as_lone = trips.map(it => Trip { ..it, arrival: none, seconds: none, silent_seconds: none })
    expect seen.all(it => trips.has(it) or as_lone.has(it))
    seen = trips
  })
}

test "a listing leaves out what's logged after it began" (plan: model.Plan, size: PageSize) {
  var earlier = whole_listing(new_state()), lines = List<Text>()
  play(plan, (state, _, expected) => {
    expect all_trips(state, earlier, size).map(it => json.encode(it)) == lines
    earlier = whole_listing(state)
    lines = expected.map(it => it.line)
  })
}

// ## Layups

test "a departure and an arrival with a layup between them are each a trip by itself" {
  var state = new_state()
  _ = record(edit state, "Tacoma", track([(:pier, 20)]) + track([(:sea, 20)], from: 119))
  state.lay_up("Tacoma")
  _ = record(edit state, "Tacoma", track([(:sea, 20), (:far, 20)], from: 1_138))
  trips = all_trips(state, whole_listing(state), 100)
  expect trips.map(it => (it.departure?.number, it.arrival?.number)) == [(1, none), (none, 2)]
  expect trips.all(it => it.seconds is none and it.silent_seconds is none)
}

// A ferry stays a while at each spot, and may be laid up first.
type Calls = List<(Bool, Spot)> where it.size <= 20

test "no trip or stay spans a layup, and a layup changes nothing that's listed" (calls: Calls) {
  var state = new_state(), logged_at_layups = List<Int>()
  for at, (is_laid_up, spot) in calls {
    if is_laid_up {
      listed = all_trips(state, whole_listing(state), 100)
      state.lay_up("Tacoma")
      expect all_trips(state, whole_listing(state), 100) == listed
      logged_at_layups.push(state.last_event_number())
    }

    _ = record(edit state, "Tacoma", track([(spot, 12)], from: 12 * at))
  }

  for trip in all_trips(state, whole_listing(state), 100) {
    departure = trip.departure else continue
    expect trip.arrival is none or not logged_at_layups.has(departure.number)
    expect trip.stay_seconds is none or not logged_at_layups.has(departure.number - 1)
  }
}
