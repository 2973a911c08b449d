// The terms that the state's claims use, and what a valid state guarantees. None of this runs.
part of state

// A new store is valid, and `rules` has every change keep it so.
spec fn State.is_valid(self) -> Bool {
  @is_numbered()
    and every ferry: Text, terminal: Text { @watch(ferry, terminal).fits(@logged(ferry, terminal)) }
}

pub proof fn new_state_is_valid() { claim State {}.is_valid() }

// **Alternation.** Nothing records where a terminal last started afresh for a ferry, so this is
// said of each change. Arrivals and departures that had alternated since any `start` still do,
// unless the terminal starts afresh, as they all do in a layup, and then they alternate from here.
spec fn State.keeps_alternation_of(self, earlier: State) -> Bool {
  every ferry: Text, terminal: Text, start: Int {
    @keeps_alternation_at(earlier, ferry, terminal, start)
  }
}

spec fn State.keeps_alternation_at(
  self,
  earlier: State,
  ferry: Text,
  terminal: Text,
  start: Int,
) -> Bool {
  (was, now) = (earlier.watch(ferry, terminal), @watch(ferry, terminal))
  log = earlier.logged(ferry, terminal)
  not was.alternates_from(log, start)
    or now.alternates_from(
      @logged(ferry, terminal),
      if was.restarted_by(now) { log.size } else { start },
    )
    or (@ferry(ferry).timeline().is_laid_up
      and identical(now, was.laid_up())
      and @logged(ferry, terminal) == log)
}

// In the saved log, each of a ferry's events at a terminal is later than the one before.
pub proof fn valid_log_is_in_order(state: State, ferry: Text, terminal: Text) {
  require state.is_valid()
  claim is_in_order(state.logged(ferry, terminal))
}

// The events are numbered from 1 to `event_count`, with no gaps.
spec fn State.is_numbered(self) -> Bool {
  @event_count >= 0 and every number: Int {
    (@events.row(number) is not none) == (1 <= number <= @event_count)
  }
}

spec fn State.keeps_events_of(self, earlier: State) -> Bool {
  every number: Int {
    earlier.events.row(number) is none or @events.row(number) == earlier.events.row(number)
  }
}

spec fn State.adds_events_with(self, earlier: State, layups: Int) -> Bool {
  every number: Int {
    @events.row(number) == earlier.events.row(number) or @events.row(number)?.layups == layups
  }
}

spec fn State.ferry(self, name: Text) -> Ferry { @ferries.row(name) else Ferry.new() }

spec fn State.watch(self, ferry: Text, terminal: Text) -> Watch { @ferry(ferry).watch(terminal) }

// What the log says of one ferry at one terminal, in the order of the events' numbers.
spec fn State.logged(self, ferry: Text, terminal: Text) -> [Crossing] {
  @logged_up_to(@event_count, ferry, terminal)
}

spec fn State.logged_up_to(self, number: Int, ferry: Text, terminal: Text) -> [Crossing] {
  decreases number

  if not (1 <= number <= @event_count) { return [] }
  earlier = @logged_up_to(number - 1, ferry, terminal)
  if @events.row(number) is some(event) {
    earlier + event.crossing_of(ferry, terminal)
  } else {
    earlier
  }
}

// The event as a list of one crossing, or of none if it's another ferry's or terminal's.
spec fn Event.crossing_of(self, ferry: Text, terminal: Text) -> [Crossing] {
  if @ferry == ferry and @terminal == terminal {
    [Crossing { direction: @direction, time: @time, silence: @silence, after: @after }]
  } else {
    []
  }
}
