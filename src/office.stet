// Sends the log to the harbor office.
import json
import time
import server/listener
import server/store
import ./state { database, Event }

const events_per_read = 100

// Sends each saved event whose number is above `after`, and then END.
pub fn send_log(edit connection: listener.Connection, after: Int) {
  var last_sent = after
  loop {
    from = last_sent
    events = store.read_state(
      database.state(),
      state => state.events_after(from, events_per_read),
    ) catch e {
      Log.line("can't read the log: {e}")
      return connection.send("ERR can't read the log\n")
    }

    for (number, event) in events {
      connection.send("{event_line(number, event)}\n")
      last_sent = number
    }

    if events.size < events_per_read { return connection.send("END\n") }
  }
}

fn event_line(number: Int, event: Event) -> Text {
  json.object()
    .put("number", number)
    .put("time", time.format(event.time))
    .put("ferry", event.ferry)
    .put("event", event.direction.name)
    .put("terminal", event.terminal)
    .finish()
}
