// Pairs a ferry's events into trips, and works out their figures. Trips aren't saved: each follows
// from an event and the same ferry's events on either side of it, which never change.
import json { Json }
import ./state { Event }

pub data Logged { number: Int, event: Event }

// A trip's departure or arrival. The real crossing lies between `after` and `time`.
pub data End { number: Int, terminal: Text, time: Moment, after: Moment? }

pub data Trip {
  ferry: Text,
  departure: End? = none,
  arrival: End? = none,
  seconds: Int? = none,
  silent_seconds: Int? = none,
  stay_seconds: Int? = none,
}

// The office is sent these as they are.
End is Json { writes_null = true }
Trip is Json { writes_null = true }

// Returns the trip that `first` starts, or none if it's the end of an earlier one. `previous` and
// `next` are the same ferry's events just before and after it, in the order of their numbers.
pub fn started_by(first: Logged, previous: Logged?, next: Logged?) -> Trip? {
  event = first.event
  if event.direction is :arrival {
    if previous is some(earlier) and make_a_trip(earlier.event, event) { return none }
    return Trip { ferry: event.ferry, arrival: first.end() }
  }

  var trip = Trip { ferry: event.ferry, departure: first.end() }
  if previous?.event is some(earlier)
      and earlier.direction is :arrival
      and earlier.terminal == event.terminal {
    trip.stay_seconds = (event.time - earlier.time).seconds()
  }

  if next is some(last) and make_a_trip(event, last.event) {
    trip.arrival = last.end()
    trip.seconds = (last.event.time - event.time).seconds()
    trip.silent_seconds = event.after.map(after => (last.event.silence - after.silence).seconds())
  }

  trip
}

fn make_a_trip(event: Event, next: Event) -> Bool {
  event.direction is :departure and next.direction is :arrival and event.time <= next.time
}

fn Logged.end(self) -> End {
  End { number: @number, terminal: @event.terminal, time: @event.time, after: @event.after?.time }
}
