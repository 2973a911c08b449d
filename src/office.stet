// Answers the harbor office, which asks for the log or the trips in it, or lays up a ferry.
import error
import json
import time
import server/listener
import server/rules
import server/saved_state
import server/store
import ./span { Span }
import ./state { database, Event, State }
import ./trip { Listing }
import ./turns

const events_per_read = 100

// A ferry keeps its turn for as long as its sentences come faster than they're saved, so a layup
// may have to be refused.
const max_wait_for_turn = 10s

// Sends each saved event whose number is above `after`, and then END.
pub fn send_log(edit connection: listener.Connection, after: Int) {
  var last_sent = after
  loop {
    from = last_sent
    events = store.read_state(
      database.state(),
      state => state.events_after(from, events_per_read),
    ) catch e {
      return report_unread(edit connection, e)
    }

    for (number, event) in events {
      connection.send("{event_line(number, event)}\n")
      last_sent = number
    }

    if events.size < events_per_read { return connection.send("END\n") }
  }
}

// Sends each trip that starts in the span, and then END.
pub fn send_trips(edit connection: listener.Connection, span: Span) {
  var left = Listing.new(database.state(), span)
  loop {
    listing = left
    (trips, rest) = store.read_state(
      database.state(),
      state => listing.next_page(state, events_per_read),
    ) catch e {
      return report_unread(edit connection, e)
    }

    for trip in trips { connection.send("{json.encode(trip)}\n") }
    left = rest else return connection.send("END\n")
  }
}

// Sends OK once the layup is saved.
pub fn lay_up(edit connection: listener.Connection, ferry: Str) {
  claim before listener.Connection.send(_, bytes) { bytes != "OK\n" or was_saved(ferry) }

  // Sentences that have already arrived go first, or they'd put the ferry back where it was.
  place = turns.take_ticket(ferry).join_queue()
  is_saved = place.wait_for_turn(max_wait_for_turn) and save_layup(ferry)
  place.leave()
  connection.send(if is_saved { "OK\n" } else { "ERR try later\n" })
}

fn save_layup(ferry: Str) -> Bool {
  claim before State.lay_up(_, name) { name == ferry }

  database.change(rules.no_caller(), (state, _) => state.lay_up(ferry)) catch e {
    Log.line("can't save the layup of {ferry}: {e}")
    return false
  }

  true
}

fn report_unread(edit connection: listener.Connection, cause: error.Error) {
  Log.line("can't read the log: {cause}")
  connection.send("ERR can't read the log\n")
}

fn event_line(number: Int, event: Event) -> Text {
  json.object()
    .put("number", number)
    .put("time", time.format(event.time))
    .put("ferry", event.ferry)
    .put("event", event.direction.name)
    .put("terminal", event.terminal)
    .finish()
}

// ## Terms for the claims

// A change returns only once it's on disk.
spec fn was_saved(ferry: Str) -> Bool {
  (any saved_state.Database.change(_, _, _) returned _ { true })
    and any State.lay_up(_, name) returned _ { name == ferry }
}
