// The stored data, and the rules that every change to it has to follow.
import server/saved_state
import server/store
import ./visit { Direction }

pub data Event { time: Moment, ferry: Text, direction: Direction, terminal: Text }

pub type State {
  // Events are numbered from 1, in the order that they were confirmed.
  events: store.Table<Int, Event, store.OnDisk> = store.Table(),
  event_count: Int = 0,
}

pub State is store.Tables

pub const database = saved_state.Database<State>.new()

pub State is saved_state.Stored {
  // This runs after every change, and nothing is saved if a rule is broken.
  fn rules(before: State, after: State, edit tx: saved_state.Tx) {
    events_are_fixed = after.events.all_old_rows(before.events, _ => false)
    tx.guard_rule("an event is never changed or removed", events_are_fixed)
  }
}

// Returns the first `limit` events whose numbers are above `number`, each with its own number.
pub fn State.events_after(self, number: Int, limit: Size) -> List<(Int, Event)> {
  @events.all().after(number).limit(limit).to_list()
}
