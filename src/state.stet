// The stored data, and the rules that every change to it has to follow.
part state/reading

import server/saved_state
import server/store
import ./ferry { crossings_at, Ferry, TerminalCrossing }
import ./harbor { Harbor }
import ./nmea { Fix }
import ./visit { Contact, Crossing, Direction }
import ./watch { is_in_order, keeps_order, keeps_alternation, splits_change_nothing, Watch }

// A ferry's `Crossing` at a terminal. The defaults are for events from before silences or layups
// were counted.
pub data Event {
  time: Moment,
  ferry: Text,
  direction: Direction,
  terminal: Text,
  silence: Duration = 0s,
  after: Contact? = none,
  layups: Int = 0,  // The ferry's count of them when this was logged.
}

data EventIndexes { time: store.Index<(Moment, Int)>, ferry: store.Index<Text> }

EventIndexes is store.Indexes<Int, Event> {
  fn add_keys(edit self, number: Int, event: Event) {
    @time.add((event.time, number))  // With the number, a page can end among events that tie.
    @ferry.add(event.ferry)
  }
}

pub type State {
  ferries: store.Table<Text, Ferry> = store.Table(),

  // Events are numbered from 1, in the order that they were confirmed.
  events: store.Table<Int, Event, store.OnDisk, EventIndexes> = store.Table(),
  event_count: Int = 0,
}

pub State is store.Tables

pub const database = saved_state.Database<State>.new()

pub State is saved_state.Stored {
  // This runs after every change, and nothing is saved if a rule is broken.
  fn rules(before: State, after: State, edit tx: saved_state.Tx) {
    events_are_fixed = after.events.all_old_rows(before.events, _ => false)
    kept_events = tx.keeps_rule("an event is never changed or removed", events_are_fixed)
    proved require kept_events

    // A ferry that forgot its latest fix would take the same sentences again.
    fixes_are_remembered = after.ferries.all_changes(before.ferries, (_, earlier, later) => {
      latest = earlier?.latest_fix else return true
      later is some(ferry) and ferry.has_passed(latest)
    })

    kept_fixes = tx.keeps_rule("a ferry's time never goes back", fixes_are_remembered)
    proved require kept_fixes

    // **Order and alternation.** This reads the whole log, so it's proved of every change and never
    // run.
    if not tx.skips_proof {
      proved require if before.is_valid() {
        after.is_valid() and after.keeps_alternation_of(before)
      }
    }
  }
}

// Moves a ferry along these fixes, and logs the crossings that they confirm. Both happen in one
// change, so a crash can't keep one without the other. Returns how many fixes were too old to
// count.
pub fn State.record(edit self, name: Str, fixes: [Fix], harbor: Harbor) -> Size {
  spec timeline = (old self).ferry(name).timeline()
  spec counted = timeline.all_counted(fixes, harbor.confirmation)

  // **Each crossing once.** At every terminal, this ferry's log gains just the crossings that the
  // rule confirms, and the ferry is saved as the rule leaves it.
  claim every terminal: Text {
    if old @is_numbered() {
      @logged(name, terminal)
        == (old self).logged(name, terminal)
          + (old self).watch(name, terminal).all_confirmed(counted, harbor)
    }
  }

  claim every terminal: Text {
    identical(@watch(name, terminal), (old self).watch(name, terminal).after_all(counted, harbor))
  }

  claim identical(@ferry(name).timeline(), timeline.after_all(fixes, harbor.confirmation))

  // **Layups.** Each new event has the ferry's count of them, which only `lay_up` changes.
  claim @ferry(name).layups == (old self).ferry(name).layups
  claim @adds_events_with(old self, (old self).ferry(name).layups)

  // **No other ferry** is moved or logged.
  claim every other: Text {
    if other != name { identical(@ferries.row(other), (old @ferries).row(other)) }
  }

  claim every other: Text, terminal: Text {
    if old @is_numbered() and other != name {
      @logged(other, terminal) == (old self).logged(other, terminal)
    }
  }

  // **The log only grows.**
  claim if old @is_numbered() { @is_numbered() }
  claim @keeps_events_of(old self)

  // `rules` relies on these.
  claim if old @is_valid() { @is_valid() and @keeps_alternation_of(old self) }
  claim if (old self).ferry(name).latest_fix is some(latest) { @ferry(name).has_passed(latest) }

  var ferry = @ferries.get(name) else Ferry.new(), old_fixes: Size = 0
  for at, fix in fixes {
    invariant if old @is_numbered() { @is_numbered() }
    invariant if (old self).ferry(name).latest_fix is some(latest) { ferry.has_passed(latest) }
    invariant identical(ferry.timeline(), timeline.after_all(fixes[..at], harbor.confirmation))
    invariant if old_fixes == at { identical(ferry, (old self).ferry(name)) }
    invariant every terminal: Text {
      identical(
        ferry.watch(terminal),
        (old self).watch(name, terminal)
          .after_all(timeline.all_counted(fixes[..at], harbor.confirmation), harbor),
      )
    }

    invariant every terminal: Text {
      if old @is_numbered() {
        @logged(name, terminal)
          == (old self).logged(name, terminal) + (old self).watch(name, terminal)
            .all_confirmed(timeline.all_counted(fixes[..at], harbor.confirmation), harbor)
      }
    }

    spec earlier = timeline.all_counted(fixes[..at], harbor.confirmation)
    spec more = ferry.timeline().counted(fix, harbor.confirmation)
    prove every terminal: Text {
      spec start = (old self).watch(name, terminal)
      identical(
        start.after_all(earlier + more, harbor),
        ferry.watch(terminal).after_all(more, harbor),
      )
        and start.all_confirmed(earlier + more, harbor)
          == start.all_confirmed(earlier, harbor)
            + ferry.watch(terminal).all_confirmed(more, harbor)
    } by {
      splits_change_nothing((old self).watch(name, terminal), earlier, more, harbor)
    }

    if ferry.ignores(fix.time) { old_fixes += 1 }
    found = ferry.follow(fix, harbor)
    @add_events(name, ferry.layups, found)
  }

  if old_fixes < fixes.size { @ferries.put(name, ferry) }
  prove every terminal: Text {
    if old @is_valid() { @watch(name, terminal).fits(@logged(name, terminal)) }
  } by {
    keeps_order(
      (old self).watch(name, terminal),
      (old self).logged(name, terminal),
      counted,
      harbor,
    )
  }

  prove every terminal: Text, start: Int {
    if old @is_numbered() { @keeps_alternation_at(old self, name, terminal, start) }
  } by {
    keeps_alternation(
      (old self).watch(name, terminal),
      (old self).logged(name, terminal),
      start,
      counted,
      harbor,
    )
  }

  old_fixes
}

// Has the ferry's next fixes taken as its first. One that has never been heard needs nothing saved.
pub fn State.lay_up(edit self, name: Str) {
  // **Forgotten.** Every terminal starts afresh, no fix is in doubt, and the layup is counted.
  claim every terminal: Text {
    identical(@watch(name, terminal), (old self).watch(name, terminal).laid_up())
  }

  claim if (old @ferries).row(name) is none {
    @ferries.row(name) is none
  } else {
    identical(@ferry(name).timeline(), (old self).ferry(name).timeline().laid_up())
      and @ferry(name).layups == (old self).ferry(name).layups + 1
  }

  // **No event, and no other ferry.**
  claim identical(@events, old @events) and @event_count == old @event_count
  claim every other: Text {
    if other != name { identical(@ferries.row(other), (old @ferries).row(other)) }
  }

  // `rules` relies on this.
  claim if old @is_valid() { @is_valid() and @keeps_alternation_of(old self) }

  _ = @ferries.update(name, ferry => ferry.lay_up())
}

fn State.add_events(edit self, ferry: Str, layups: Int, found: [TerminalCrossing]) {
  claim @adds_events_with(old self, layups)
  claim identical(@ferries, old @ferries) and @keeps_events_of(old self)
  claim if old @is_numbered() { @is_numbered() }
  claim every name: Text, terminal: Text {
    if old @is_numbered() {
      @logged(name, terminal)
        == (old self).logged(name, terminal)
          + if name == ferry { crossings_at(found, terminal) } else { [] }
    }
  }

  for at, TerminalCrossing { terminal, crossing } in found {
    invariant if old @is_numbered() { @is_numbered() }
    invariant every name: Text, place: Text {
      if old @is_numbered() {
        @logged(name, place)
          == (old self).logged(name, place)
            + if name == ferry { crossings_at(found[..at], place) } else { [] }
      }
    }

    Crossing { direction, time, silence, after } = crossing
    @add_event(Event { time, ferry, direction, terminal, silence, after, layups })
  }
}

fn State.add_event(edit self, take event: Event) {
  claim @adds_events_with(old self, (old event).layups)
  claim identical(@ferries, old @ferries) and @keeps_events_of(old self)
  claim if old @is_numbered() { @is_numbered() }
  claim every ferry: Text, terminal: Text {
    if old @is_numbered() {
      @logged(ferry, terminal)
        == (old self).logged(ferry, terminal) + (old event).crossing_of(ferry, terminal)
    }
  }

  @event_count += 1
  @events.insert(@event_count, event)
}

// ## Terms for the claims

// A new store is valid, and `rules` has every change keep it so.
spec fn State.is_valid(self) -> Bool {
  @is_numbered()
    and every ferry: Text, terminal: Text { @watch(ferry, terminal).fits(@logged(ferry, terminal)) }
}

pub proof fn new_state_is_valid() { claim State {}.is_valid() }

// **Alternation.** Nothing records where a terminal last started afresh for a ferry, so this is
// said of each change. Arrivals and departures that had alternated since any `start` still do,
// unless the terminal starts afresh, as they all do in a layup, and then they alternate from here.
spec fn State.keeps_alternation_of(self, earlier: State) -> Bool {
  every ferry: Text, terminal: Text, start: Int {
    @keeps_alternation_at(earlier, ferry, terminal, start)
  }
}

spec fn State.keeps_alternation_at(
  self,
  earlier: State,
  ferry: Text,
  terminal: Text,
  start: Int,
) -> Bool {
  (was, now) = (earlier.watch(ferry, terminal), @watch(ferry, terminal))
  log = earlier.logged(ferry, terminal)
  not was.alternates_from(log, start)
    or now.alternates_from(
      @logged(ferry, terminal),
      if was.restarted_by(now) { log.size } else { start },
    )
    or (@ferry(ferry).timeline().is_laid_up
      and identical(now, was.laid_up())
      and @logged(ferry, terminal) == log)
}

// In the saved log, each of a ferry's events at a terminal is later than the one before.
pub proof fn valid_log_is_in_order(state: State, ferry: Text, terminal: Text) {
  require state.is_valid()
  claim is_in_order(state.logged(ferry, terminal))
}

// The events are numbered from 1 to `event_count`, with no gaps.
spec fn State.is_numbered(self) -> Bool {
  @event_count >= 0 and every number: Int {
    (@events.row(number) is not none) == (1 <= number <= @event_count)
  }
}

spec fn State.keeps_events_of(self, earlier: State) -> Bool {
  every number: Int {
    earlier.events.row(number) is none or @events.row(number) == earlier.events.row(number)
  }
}

spec fn State.adds_events_with(self, earlier: State, layups: Int) -> Bool {
  every number: Int {
    @events.row(number) == earlier.events.row(number) or @events.row(number)?.layups == layups
  }
}

spec fn State.ferry(self, name: Text) -> Ferry { @ferries.row(name) else Ferry.new() }

spec fn State.watch(self, ferry: Text, terminal: Text) -> Watch { @ferry(ferry).watch(terminal) }

// What the log says of one ferry at one terminal, in the order of the events' numbers.
spec fn State.logged(self, ferry: Text, terminal: Text) -> [Crossing] {
  @logged_up_to(@event_count, ferry, terminal)
}

spec fn State.logged_up_to(self, number: Int, ferry: Text, terminal: Text) -> [Crossing] {
  decreases number

  if not (1 <= number <= @event_count) { return [] }
  earlier = @logged_up_to(number - 1, ferry, terminal)
  if @events.row(number) is some(event) {
    earlier + event.crossing_of(ferry, terminal)
  } else {
    earlier
  }
}

// The event as a list of one crossing, or of none if it's another ferry's or terminal's.
spec fn Event.crossing_of(self, ferry: Text, terminal: Text) -> [Crossing] {
  if @ferry == ferry and @terminal == terminal {
    [Crossing { direction: @direction, time: @time, silence: @silence, after: @after }]
  } else {
    []
  }
}
