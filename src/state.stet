// The stored data, and the rules that every change to it has to follow. The only two changes are
// `State.record` and `State.lay_up`.
part state/recording, state/layups, state/reading, state/terms, state/lemmas

import server/saved_state
import server/store
import ./ferry { crossings_at, Ferry, TerminalCrossing }
import ./harbor { Harbor }
import ./nmea { Fix }
import ./visit { Contact, Crossing, Direction }
import ./watch { is_in_order, keeps_alternation, keeps_order, splits_change_nothing, Watch }

// A ferry's `Crossing` at a terminal. The defaults are for events from before silences or layups
// were counted.
pub data Event {
  time: Moment,
  ferry: Text,
  direction: Direction,
  terminal: Text,
  silence: Duration = 0s,
  after: Contact? = none,
  layups: Int = 0,  // The ferry's count of them when this was logged.
}

data EventIndexes { time: store.Index<(Moment, Int)>, ferry: store.Index<Text> }

EventIndexes is store.Indexes<Int, Event> {
  fn add_keys(edit self, number: Int, event: Event) {
    @time.add((event.time, number))  // With the number, a page can end among events that tie.
    @ferry.add(event.ferry)
  }
}

pub type State {
  ferries: store.Table<Text, Ferry> = store.Table(),

  // Events are numbered from 1, in the order that they were confirmed.
  events: store.Table<Int, Event, store.OnDisk, EventIndexes> = store.Table(),
  event_count: Int = 0,
}

pub State is store.Tables

pub const database = saved_state.Database<State>.new()

pub State is saved_state.Stored {
  // This runs after every change, and nothing is saved if a rule is broken.
  fn rules(before: State, after: State, edit tx: saved_state.Tx) {
    events_are_fixed = after.events.all_old_rows(before.events, _ => false)
    kept_events = tx.keeps_rule("an event is never changed or removed", events_are_fixed)
    proved require kept_events

    // A ferry that forgot its latest fix would take the same sentences again.
    fixes_are_remembered = after.ferries.all_changes(before.ferries, (_, earlier, later) => {
      latest = earlier?.latest_fix else return true
      later is some(ferry) and ferry.has_passed(latest)
    })

    kept_fixes = tx.keeps_rule("a ferry's time never goes back", fixes_are_remembered)
    proved require kept_fixes

    // **Order and alternation.** This reads the whole log, so it's proved of every change and never
    // run.
    if not tx.skips_proof {
      proved require if before.is_valid() {
        after.is_valid() and after.keeps_alternation_of(before)
      }
    }
  }
}
