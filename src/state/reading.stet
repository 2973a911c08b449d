// The ways to look events up in the log. Each event is returned with its number.
part of state

pub fn State.last_event_number(self) -> Int { @event_count }

// Returns the first `limit` events whose numbers are above `number`.
pub fn State.events_after(self, number: Int, limit: Size) -> List<(Int, Event)> {
  claim every (listed, event) in result { listed > number and @events.row(listed) == event }
  claim every i in 1..result.size { result[i - 1].0 < result[i].0 }
  claim result.size <= limit

  // None is skipped.
  claim every later: Int {
    if later > number
        and @events.row(later) is not none
        and (result.size < limit or (any it in result { it.0 > later })) {
      any it in result { it.0 == later }
    }
  }

  @events.all().after(number).limit(limit).to_list()
}

// Returns the first `limit` events after this time and number, and before `to`, in that order.
pub fn State.events_by_time(
  self,
  after: (Moment, Int),
  to: Moment,
  limit: Size,
) -> List<(Int, Event)> {
  @events.all_by(it => it.time).after(after).before(to).limit(limit).to_list()
}

// Returns the ferry's last event below that number.
pub fn State.previous_event(self, ferry: Text, number: Int) -> (Int, Event)? {
  earlier = @events.all_with_key(it => it.ferry, ferry).before(number)
  earlier.reversed().limit(1).to_list().first()
}

// Returns the ferry's first event above that number, unless it's also above `through`.
pub fn State.next_event(self, ferry: Text, number: Int, through: Int) -> (Int, Event)? {
  later = @events.all_with_key(it => it.ferry, ferry).after(number).through(through)
  later.limit(1).to_list().first()
}
