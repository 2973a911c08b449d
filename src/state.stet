// The stored data, and the rules that every change to it has to follow.
import server/saved_state
import server/store
import ./ferry { Ferry, TerminalCrossing }
import ./harbor { Harbor }
import ./nmea { Fix }
import ./visit { Direction }

pub data Event { time: Moment, ferry: Text, direction: Direction, terminal: Text }

pub type State {
  ferries: store.Table<Text, Ferry> = store.Table(),

  // Events are numbered from 1, in the order that they were confirmed.
  events: store.Table<Int, Event, store.OnDisk> = store.Table(),
  event_count: Int = 0,
}

pub State is store.Tables

pub const database = saved_state.Database<State>.new()

pub State is saved_state.Stored {
  // This runs after every change, and nothing is saved if a rule is broken.
  fn rules(before: State, after: State, edit tx: saved_state.Tx) {
    events_are_fixed = after.events.all_old_rows(before.events, _ => false)
    tx.guard_rule("an event is never changed or removed", events_are_fixed)

    // A ferry that forgot its latest fix would take the same sentences again.
    fixes_are_remembered = after.ferries.all_changes(before.ferries, (_, earlier, later) => {
      latest = earlier?.latest_fix else return true
      later is some(ferry) and ferry.has_passed(latest)
    })

    tx.guard_rule("a ferry's time never goes back", fixes_are_remembered)
  }
}

// Moves a ferry along these fixes, and logs the crossings that they confirm. Both happen in one
// change, so a crash can't keep one without the other. Returns how many fixes were too old to
// count.
pub fn State.record(edit self, name: Str, fixes: [Fix], harbor: Harbor) -> Size {
  var ferry = @ferries.get(name) else Ferry.new(), old_fixes: Size = 0
  for fix in fixes {
    if ferry.has_passed(fix.time) { old_fixes += 1 }
    for TerminalCrossing { terminal, crossing } in ferry.follow(fix, harbor) {
      @add_event(Event {
        time: crossing.time,
        ferry: name,
        direction: crossing.direction,
        terminal,
      })
    }
  }

  if old_fixes < fixes.size { @ferries.put(name, ferry) }
  old_fixes
}

fn State.add_event(edit self, take event: Event) {
  @event_count += 1
  @events.insert(@event_count, event)
}

// Returns the first `limit` events whose numbers are above `number`, each with its own number.
pub fn State.events_after(self, number: Int, limit: Size) -> List<(Int, Event)> {
  @events.all().after(number).limit(limit).to_list()
}
