// Pairs a ferry's events into trips, works out their figures, and lists those in a span. Trips
// aren't saved: each follows from an event and the same ferry's events on either side of it, which
// never change.
import json { Json }
import ./span { Span }
import ./state { Event, State }

pub data Logged { number: Int, event: Event }

// A trip's departure or arrival. The real crossing lies between `after` and `time`.
pub data End { number: Int, terminal: Text, time: Moment, after: Moment? }

pub data Trip {
  ferry: Text,
  departure: End? = none,
  arrival: End? = none,
  seconds: Int? = none,
  silent_seconds: Int? = none,
  stay_seconds: Int? = none,
}

// The office is sent these as they are.
End is Json { writes_null = true }
Trip is Json { writes_null = true }

// Returns the trip that `first` starts, or none if it's the end of an earlier one. `previous` and
// `next` are the same ferry's events just before and after it, in the order of their numbers.
pub fn started_by(first: Logged, previous: Logged?, next: Logged?) -> Trip? {
  // **Pairing.**
  claim (result is none) == is_pair(previous, first)
  claim if result is some(trip) {
    trip.ferry == first.event.ferry
      and if first.event.direction is :arrival {
        shows(trip.departure, none) and shows(trip.arrival, first)
      } else {
        shows(trip.departure, first)
          and shows(trip.arrival, if is_pair(first, next) { next } else { none })
      }
  }

  // **No trip or stay spans a layup.**
  claim if result is some(trip) {
    (trip.departure is none or trip.arrival is none or next?.event.layups == first.event.layups)
      and (trip.stay_seconds is none or previous?.event.layups == first.event.layups)
  }

  // **Figures.**
  claim if result is some(trip) {
    if next is some(last) and is_pair(first, last) {
      is_rounded_down(trip.seconds, last.event.time - first.event.time)
        and if first.event.after is some(after) {
          is_rounded_down(trip.silent_seconds, last.event.silence - after.silence)
        } else {
          trip.silent_seconds is none
        }
    } else {
      trip.seconds is none and trip.silent_seconds is none
    }
  }

  claim if result is some(trip) {
    if previous is some(stay) and is_stay(stay.event, first.event) {
      is_rounded_down(trip.stay_seconds, first.event.time - stay.event.time)
    } else {
      trip.stay_seconds is none
    }
  }

  event = first.event
  if event.direction is :arrival {
    if previous is some(earlier) and make_a_trip(earlier.event, event) { return none }
    return Trip { ferry: event.ferry, arrival: first.end() }
  }

  var trip = Trip { ferry: event.ferry, departure: first.end() }
  if previous?.event is some(earlier)
      and earlier.direction is :arrival
      and earlier.terminal == event.terminal
      and earlier.layups == event.layups {
    trip.stay_seconds = (event.time - earlier.time).seconds()
  }

  if next is some(last) and make_a_trip(event, last.event) {
    trip.arrival = last.end()
    trip.seconds = (last.event.time - event.time).seconds()
    trip.silent_seconds = event.after.map(after => (last.event.silence - after.silence).seconds())
  }

  trip
}

fn make_a_trip(event: Event, next: Event) -> Bool {
  event.direction is :departure
    and next.direction is :arrival
    and event.time <= next.time
    and event.layups == next.layups
}

fn Logged.end(self) -> End {
  End { number: @number, terminal: @event.terminal, time: @event.time, after: @event.after?.time }
}

// ## Listing a span, a page at a time

// What's left of a list of trips: those that start after this time and number, and before `to`.
// It leaves out events above `event_count`, so that all of its pages show the log as it stood at
// one moment. Holding on to a State would do that too, but a slow reader could then block saves.
pub type Listing { after: (Moment, Int), to: Moment, event_count: Int }

pub fn Listing.new(state: State, span: Span) -> Listing {
  Listing { after: (span.from, 0), to: span.to, event_count: state.last_event_number() }
}

// Returns the trips that the next `limit` events start, and what's left of the listing, if any.
pub fn Listing.next_page(self, state: State, limit: Size) -> (List<Trip>, Listing?) {
  require limit > 0

  events = state.events_by_time(@after, @to, limit)

  // Finding an event's neighbors takes most of the time, so those that can't matter are left alone.
  var trips = List<Trip>(), paired = Set<Int>()
  for (number, event) in events {
    if number > @event_count or paired.has(number) { continue }
    previous = as_logged(state.previous_event(event.ferry, number))
    next = if event.direction is :arrival {
      none
    } else {
      as_logged(state.next_event(event.ferry, number, through: @event_count))
    }

    found = started_by(Logged { number, event }, previous, next) else continue
    if found.arrival is some(arrival) { _ = paired.add(arrival.number) }
    trips.push(found)
  }

  (number, event) = events.get(limit - 1) else return (trips, none)
  (trips, Listing { ..self, after: (event.time, number) })
}

fn as_logged(take found: (Int, Event)?) -> Logged? {
  (number, event) = try found
  Logged { number, event }
}

// ## What the pairing guarantees

// **One trip each.** An event either starts a trip or ends the one before, and never does both. No
// other trip could have it, since a trip has only its first event and the next.
pub proof fn is_in_one_trip(earlier: Logged?, previous: Logged?, event: Logged, next: Logged?) {
  require previous?.number != event.number

  claim has(started_by(event, previous, next), event)
    != (previous is some(before) and has(started_by(before, earlier, event), event))
}

// **Trips don't change.** The ferry's next event can only give a lone departure its arrival.
pub proof fn next_event_only_completes(previous: Logged?, event: Logged, next: Logged) {
  claim started_by(event, previous, next) == started_by(event, previous, none)
    or (started_by(event, previous, next) is some(whole)
      and whole.departure is not none
      and whole.arrival is not none
      and started_by(event, previous, none)
        == Trip { ..whole, arrival: none, seconds: none, silent_seconds: none })
}

// ## Terms for the claims

spec fn is_pair(first: Logged?, second: Logged?) -> Bool {
  first?.event is some(left)
    and second?.event is some(came)
    and (left.direction, came.direction) == (:departure, :arrival)
    and came.time >= left.time
    and came.layups == left.layups
}

spec fn is_stay(came: Event, left: Event) -> Bool {
  (came.direction, left.direction) == (:arrival, :departure)
    and came.terminal == left.terminal
    and came.layups == left.layups
}

spec fn shows(end: End?, logged: Logged?) -> Bool {
  Logged { number, event } = logged else return end is none
  end == End { number, terminal: event.terminal, time: event.time, after: event.after?.time }
}

spec fn is_rounded_down(seconds: Int?, exact: Duration) -> Bool {
  seconds is some(whole) and whole * 1_000_000 <= exact.micros() < (whole + 1) * 1_000_000
}

spec fn has(trip: Trip?, event: Logged) -> Bool {
  trip is some(it) and (it.departure?.number == event.number or it.arrival?.number == event.number)
}
