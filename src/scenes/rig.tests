// What the scenes share. A scene runs the real main on a simulated network, disk and clock. Each
// starts with an empty log, and the ferry is Tacoma unless it names another.
import json
import net
import tasks
import time
import server/scenarios { checkpoint, close, set_disk_fault, start, wait, write_bytes, write_file }
import ../helpers { harbor_json, track_time }
import ../main
import ../trip { Trip }

with scenarios

// ## The server

pub const office_token = "office-0123456789abcdef"

pub fn token_of(ferry: Str) -> Text { "{ferry.replace(" ", "-")}-0123456789abcdef" }

// The setting that gives each of these ferries its token.
pub fn fleet(ferries: [Str]) -> Text {
  "FERRY_TOKENS={ferries.map(ferry => "{ferry}:{token_of(ferry)}").join(",")}"
}

// The token with each of its bytes changed or left out, and with more at either end.
pub fn near_misses(token: Str) -> List<Text> {
  changed = List.filled_by(token.size, at => "{token[..at]}_{token[at + 1..]}")
  shortened = List.filled_by(token.size, at => "{token[..at]}{token[at + 1..]}")
  changed
    + shortened
    + [token.upper_ascii(), "{token}0", "{token}\u{0}", "Tacoma:{token}", "desk:{token}"]
}

pub fn with_server(scene: fn()) {
  ferries = fleet(["Tacoma", "Yakima", "Walla Walla"])
  scenarios.run(
    main.main,
    settings: [
      "--listen",
      "0.0.0.0:8090",
      "--harbor",
      "harbor.json",
      "OFFICE_TOKENS=desk:{office_token}",
      ferries,
    ],
    files: [("harbor.json", harbor_json)],
    scene,
  )
}

// A terminal on the tests' meridian, with the rest of its fields.
pub fn terminal(name: Str, latitude: F64, rest: Str = `"radius_meters":200`) -> Text {
  "\{\"name\":\"{name}\",\"latitude\":{latitude},\"longitude\":-122.3,{rest}}"
}

pub fn restart_with(terminals: [Text], confirmation: Str = `{}`) {
  write_file(
    "harbor.json",
    "\{\"terminals\":[{terminals.join(",")}],\"confirmation\":{confirmation}}",
  )
  start([])
}

// Has the next sync fail, and no other.
pub fn fail_one_sync() {
  since = checkpoint()
  set_disk_fault(:error)
  for _ in 0..100_000 {
    if since.was_logged("a sync failed") { return set_disk_fault(:ok) }
    _ = tasks.sleep(100us)
  }

  panic("nothing was synced")
}

// ## What callers send

pub const all_time = "0000-01-01T00:00:00Z 9999-12-31T23:59:59Z"

pub fn wire(lines: [Text]) -> Text { lines.map(line => "{line}\r\n").join("") }

// A ferry's first line, and then these lines.
pub fn ferry_request(lines: [Text] = [], ferry: Str = "Tacoma") -> Text {
  "FERRY {token_of(ferry)}\n{wire(lines)}"
}

pub fn layup_request(ferry: Str = "Tacoma") -> Text { "LAYUP {office_token} {ferry}\n" }

pub fn log_request() -> Text { "LOG {office_token}\n" }

pub fn trips_request(span: Str = all_time) -> Text { "TRIPS {office_token} {span}\n" }

// ## Calling

// Sends text on a new connection, and returns the reply, after which the server has to close it.
pub fn ask(text: Str) -> Text {
  reply = write_bytes("caller", text, 1s)
  expect reply.is_closed()
  close("caller")
  reply.bytes().utf8_lossy()
}

// Sends text on a ferry's connection, which has to stay open and silent.
pub fn stream(connection: Str, text: Str) {
  reply = write_bytes(connection, text, 1s)
  expect reply.bytes().is_empty() and not reply.is_closed()
}

// Streams the lines on a new connection, and closes it.
pub fn sail(lines: [Text], ferry: Str = "Tacoma") {
  stream("sailing", ferry_request(lines, ferry))
  close("sailing")
}

pub fn lay_up(ferry: Str = "Tacoma") -> Text { ask(layup_request(ferry)) }

// Lays up Tacoma, and waits for the reply for up to a minute.
pub fn lay_up_patiently(connection: Str = "office") -> Text {
  write_bytes(connection, layup_request(), 1m).bytes().utf8_lossy()
}

// Sends text from another machine, and so from another address. It returns once the caller has had
// time to sign in, and doesn't wait for a reply. The connection closes when it's dropped.
pub fn call_from(machine: Str, text: Str) -> net.Conn {
  socket = scenarios.host(machine).run_function(() => {
    dialed = net.connect("10.0.0.1", 8090)
    dialed.add(text)
    dialed
  })

  wait(10ms)
  socket
}

// Stops sending, and returns all that the server says before it closes, however long that takes.
pub fn hang_up(socket: net.Conn) -> Text {
  Net.shutdown(socket)
  var reply = List<u8>()
  while (socket.next() catch e { panic("the reply was cut off: {e}") }) is some(bytes) {
    reply += bytes
  }

  reply.utf8_lossy()
}

// ## What the office reads

// Returns the lines before END.
fn read_list(request: Str) -> List<Text> {
  reply = ask(request)
  lines = reply.strip_suffix("END\n") else panic("the listing was cut short: {reply}")
  lines.lines().map(line => "{line}")
}

// `describe` is given each event's ferry, direction, terminal and time.
pub fn read_events(describe: fn(Str, Str, Str, Moment) -> Text) -> List<Text> {
  var events = List<Text>()
  for index, line in read_list(log_request()) {
    event = json.parse(line)
    expect event.at("number").int() == index + 1
    at = time.parse(event.at("time").text()) else panic("an event has no time")
    words = ["ferry", "event", "terminal"].map(name => "{event.at(name).text()}")
    events.push(describe(words[0], words[1], words[2], at))
  }

  events
}

// Returns the events, with their times as seconds of a `track`.
pub fn read_log() -> List<Text> {
  read_events((ferry, direction, place, at) => {
    "{ferry} {direction} {place} {(at - track_time(0)).seconds()}"
  })
}

// Returns the events after that number, with their times of day, as `fixes` is given them.
pub fn read_log_by_clock(after: Int = 0) -> List<Text> {
  events = read_events((ferry, direction, place, at) => {
    "{ferry} {direction} {place} {time.format(at)[11..19]}"
  })

  copy events[after..]
}

pub fn read_trips(span: Str = all_time) -> List<Text> { read_list(trips_request(span)) }

// Each trip as the numbers of its events, with 0 for one that's missing.
pub fn trip_numbers(trips: [Text]) -> List<(Int, Int)> {
  trips.map(line => {
    trip = json.decode<Trip>(line)
    (trip.departure?.number else 0, trip.arrival?.number else 0)
  })
}
