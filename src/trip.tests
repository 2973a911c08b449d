import ./visit { Contact, Direction }

// An event just after its last fix on the other side. Times are in milliseconds.
fn logged(number: Int, direction: Direction, terminal: Str, ms: Int, silent_ms: Int = 0) -> Logged {
  silence = Duration.from_ms(silent_ms)
  after = Contact { time: Moment.from_ms(ms - 1), silence }
  event = Event { time: Moment.from_ms(ms), ferry: "Tacoma", direction, terminal, silence, after }
  Logged { number, event }
}

test "a departure and the next event are one trip if that's an arrival, and is no earlier" {
  (direction, ms) = (each(Direction.all), each(999, 1_000, 1_001))
  (first, next) = (logged(1, :departure, "A", 1_000), logged(5, direction, each("A", "B"), ms))
  is_pair = direction is :arrival and ms >= 1_000
  expect started_by(first, none, next)?.arrival?.number == if is_pair { some(5) } else { none }
  expect (started_by(next, first, none) is none) == is_pair
}

test "a lone arrival has no figures" {
  arrival = logged(2, :arrival, "A", 5_000)
  expect started_by(arrival, logged(1, :arrival, "A", 0), logged(3, :arrival, "A", 9_000))
    == Trip { ferry: "Tacoma", arrival: arrival.end() }
}

test "durations are worked out exactly, and then rounded down" {
  trip = started_by(
    logged(2, :departure, "A", 2_100, silent_ms: 900),
    logged(1, :arrival, "A", 200),
    logged(3, :arrival, "B", 90_000, silent_ms: 62_800),
  )

  expect trip
    is some(Trip { seconds: some(87), silent_seconds: some(61), stay_seconds: some(1), .. })
}

test "a stay is measured only from an arrival at the same terminal" {
  previous = each(logged(1, :arrival, "B", 0), logged(1, :departure, "A", 0))
  expect started_by(logged(2, :departure, "A", 5_000), previous, none)
    is some(Trip { stay_seconds: none, .. })
}

test "a trip's silence is unknown if its departure's `after` is" {
  var departure = logged(1, :departure, "A", 1_000)
  departure.event.after = none
  expect started_by(departure, none, logged(2, :arrival, "B", 3_000))
    is some(Trip { seconds: some(2), silent_seconds: none, .. })
}
