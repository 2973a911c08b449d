// These tests run the real main on a simulated network, disk and clock.
import json
import net
import tasks
import server/scenarios {
  checkpoint, close, kill, power_loss, send_sigterm, set_disk_fault, start, wait, write_bytes,
  write_file,
}
import ./helpers {
  fixes, pier_to_far, pier_to_far_events, shuttle, shuttle_events, Spot, track, track_time,
}
import ./scenes/rig {
  ask, call_from, fail_one_sync, ferry_request, fleet, hang_up, lay_up, lay_up_patiently,
  layup_request, log_request, near_misses, office_token, read_events, read_log, read_log_by_clock,
  read_trips, restart_with, sail, stream, terminal, token_of, trip_numbers, trips_request, wire,
  with_server,
}
import ./model
import ./trip { Trip }

with scenarios

// ## Callers

test "a shutdown doesn't wait for a silent caller" {
  with_server(() => {
    _ = write_bytes("silent", "", 1s)
    since = checkpoint()
    send_sigterm()
    expect since.exit_codes() == [0]
    expect checkpoint().at - since.at < 1000
  })
}

test "the server won't start if a ferry has the office's token" {
  with_server(() => {
    send_sigterm()
    since = checkpoint()
    start(["FERRY_TOKENS=Tacoma:{office_token}"])
    expect since.exit_codes() == [2]
  })
}

// ## Dropped connections and failures

test "a long backlog is taken in quickly, even by a slow disk, and is listed whole" {
  with_server(() => {
    set_disk_fault(:slow(200ms))
    lines = shuttle(101)
    stream("Tacoma", ferry_request(lines))
    wait(30s)
    expect read_log() == shuttle_events(201)
  })
}

test "a backlog isn't overtaken by the ferry's next connection" {
  with_server(() => {
    set_disk_fault(:slow(200ms))
    lines = shuttle(30)
    _ = write_bytes("backlog", ferry_request(lines.first_items(659)), 10ms)
    close("backlog")
    stream("live", ferry_request(lines[659..]))
    wait(30s)
    expect read_log() == shuttle_events(59)
  })
}

// How a connection is left when the ferry moves on to its next one.
table Parting     | unfinished: Text  | is_closed: Bool {
  closed          | ""                | true
  cut_off         | "$GPRMC,"         | true
  silent          | ""                | false
  stalled         | "$GPRMC,"         | false
  stalled_in_junk | "x".repeat(2_000) | false
}

type LineCount = Int where 0 <= it <= 330

// One connection's share of a voyage. Lines that give no fix come before its fixes.
data Stretch { starts_idle: Bool, junk_lines: LineCount, fixes: LineCount, parting: Parting }

type Stretches = List<Stretch> where it.size <= 4

test "sentences that arrive in order all count, however they're shared among connections" (
  stretches: Stretches,
  is_disk_slow: Bool,
) {
  with_server(() => {
    if is_disk_slow { set_disk_fault(:slow(200ms)) }
    last = Stretch { starts_idle: false, junk_lines: 0, fixes: 11, parting: :silent }
    lines = shuttle(61)
    var sent = 0
    for number, stretch in stretches + [last] {
      name = "link-{number}"
      greeting = ferry_request()
      if stretch.starts_idle { _ = write_bytes(name, greeting, 30s) }

      junk = "$GPRMC,,V,,,,,,,,,,N*53\r\n".repeat(stretch.junk_lines)
      text = "{junk}{wire(lines[sent..sent + stretch.fixes])}{stretch.parting.unfinished}"
      _ = write_bytes(name, if stretch.starts_idle { text } else { greeting + text }, 10ms)
      if stretch.parting.is_closed { close(name) }
      sent += stretch.fixes
    }

    wait(30s)
    expect read_log() == shuttle_events(sent / 11 - 1)
  })
}

test "connections that stream at once, even for the same ferry, log each event once" {
  with_server(() => {
    ferries = ["Tacoma", "Tacoma", "Yakima"]
    simulate(only: [], () => {
      _ = tasks.map_index(3, i => stream("boat-{i}", ferry_request(pier_to_far(), ferries[i])))
    })

    log = read_log()
    expect log.size == 4
    expect log.filter(event => event.starts_with("Tacoma")) == pier_to_far_events()
    expect log.map(event => event.replace("Yakima", "Tacoma")).sorted()
      == pier_to_far_events().repeat(2).sorted()
  })
}

// ## Trips

test "an arrival that's logged after a departure, but is earlier, is a trip by itself" {
  with_server(() => {
    // The ferry touches Edge, and waits in its margin while it leaves Pier.
    restart_with([
      terminal("Pier", 47.609, `"radius_meters":20,"margin_meters":180`),
      terminal("Edge", 47.8, `"radius_meters":100,"margin_meters":22000`),
    ])

    sail(track([(:far, 13)]))
    sail(track([(:pier, 12), (:sea, 1), (:pier, 1), (:pier_margin, 12), (:sea, 4)], from: 13))
    expect read_log()
      == ["Tacoma arrival Pier 13", "Tacoma departure Pier 27", "Tacoma arrival Edge 25"]
    expect trip_numbers(read_trips()) == [(0, 1), (0, 3), (2, 0)]
  })
}

test "a silence among fixes that are already across still shows in the trip" {
  with_server(() => {
    // The ferry is inside Roads from before the silence, and so from before its departure's
    // `after`.
    restart_with([
      terminal("Pier", 47.609, `"radius_meters":20,"margin_meters":180`),
      terminal("Roads", 47.8, `"radius_meters":21100`),
    ])

    sail(track([(:pier, 12), (:pier_inner, 3)]) + track([(:sea, 12)], from: 100))
    [line] = read_trips() else panic("there should be one trip")
    trip = json.decode<Trip>(line)
    expect (trip.departure?.after, trip.arrival?.after) == (track_time(14), track_time(11))
    expect (trip.seconds, trip.silent_seconds) == (0, 86)
  })
}

test "ferries are recorded while the office is slow to read, and its list is of one moment" {
  with_server(() => {
    lines = shuttle(700)
    sail(lines[..22 * 690])
    wait(30s)
    before = ask(trips_request())
    expect before.lines().size == 691

    begun = write_bytes("slow", trips_request(), 0s).bytes()
    wait(1s)
    expect begun.size + (64 << 10) < before.size
    sail(lines[22 * 690..])
    expect read_log() == shuttle_events(1_399)
    expect begun + write_bytes("slow", "", 5s).bytes() == before
  })
}

test "whatever fails during a trip, it ends up with the same figures" {
  with_server(() => {
    lines = track([(:pier, 12)]) + track([(:sea, 12), (:far, 12)], from: 100)
    sail(lines[..12])
    simulate(() => _ = write_bytes("during", ferry_request(lines[12..]), 1s))
    sail(lines)
    power_loss()
    start([])
    [line] = read_trips() else panic("there should be one trip")
    trip = json.decode<Trip>(line)
    expect (trip.departure?.after, trip.arrival?.after) == (track_time(11), track_time(111))
    expect (trip.seconds, trip.silent_seconds) == (12, 89)
  })
}

test "a trip that the office has seen survives a power loss, however slow the disk is" {
  with_server(() => {
    sail(pier_to_far()[..30])
    lone = read_trips()
    set_disk_fault(:slow(3s))
    _ = write_bytes("before", ferry_request(pier_to_far()[30..]), each(10ms, 2s, 10s))
    seen = read_trips()
    power_loss()
    set_disk_fault(:ok)
    start([])
    expect seen == lone or read_trips() == seen
    expect read_trips() == lone or trip_numbers(read_trips()) == [(1, 2)]
  })
}

// ## Layups

test "a layup's name is the rest of the line, less the spaces around it" {
  with_server(() => {
    start([fleet(["Walla Walla", "Walla"])])
    for name in [
      "Walla  Walla",
      "Walla\tWalla",
      "Walla Walla Walla",
      "Wall",
      "desk",
      token_of("Walla Walla"),
    ] {
      expect lay_up(name) == "ERR unknown ferry\n"
    }

    sail(pier_to_far()[..12], "Walla Walla")
    stream("Walla", ferry_request(pier_to_far()[..12], "Walla"))
    expect ask("  LAYUP   {office_token}  Walla Walla  \r\n") == "OK\n"
    sail(pier_to_far()[12..], "Walla Walla")
    stream("Walla", wire(pier_to_far()[12..]))
    expect read_log()
      == ["Walla Walla arrival Far 24", "Walla departure Pier 12", "Walla arrival Far 24"]
  })
}

test "a layup's errors are checked in order, and change nothing" {
  with_server(() => {
    sail(pier_to_far()[..20])
    for line in ["LAYUP", "LAYUP guess", "LAYUP {office_token}", "LAYUP {office_token}  \r"] {
      expect ask("{line}\nTacoma\n") == "ERR bad first line\n"
    }

    for guess in near_misses(office_token) + [token_of("Tacoma"), token_of("Yakima")] {
      for name in ["Tacoma", "nobody"] {
        expect ask("LAYUP {guess} {name}\n") == "ERR wrong token\n"
      }
    }

    expect lay_up("tacoma") == "ERR unknown ferry\n"
    stream("Yakima", ferry_request(ferry: "Yakima") + layup_request())

    // A ferry that's been heard is unknown while it has no token.
    start([fleet(["Yakima"])])
    expect lay_up() == "ERR unknown ferry\n"
    start([fleet(["Tacoma"])])
    sail(pier_to_far()[20..])
    expect read_log() == pier_to_far_events()
  })
}

test "a layup doesn't overtake a backlog that the server has received" {
  with_server(() => {
    set_disk_fault(:slow(200ms))
    lines = shuttle(30)
    for number, part in lines.chunks(each(660, 300)) {
      _ = write_bytes("backlog-{number}", ferry_request(part), 10ms)
    }

    expect lay_up_patiently() == "OK\n"
    sail(track([(:far, 12)], from: 9_000))
    wait(30s)
    expect read_log() == shuttle_events(59)
  })
}

test "a layup whose turn hasn't come in ten seconds is refused, and changes nothing" {
  with_server(() => {
    // The backlog is on several connections, so that the server's machine can hold all of it.
    set_disk_fault(:slow(2s))
    for number, part in track([(:sea, 3_000), (:pier, 60)]).chunks(765) {
      _ = write_bytes("backlog-{number}", ferry_request(part), 10ms)
    }

    asked = checkpoint()
    office = call_from("ashore", layup_request())
    behind = call_from("aboard", ferry_request(track([(:pier, 1)], from: 3_060)))
    expect hang_up(office) == "ERR try later\n"
    expect 10_000 <= checkpoint().at - asked.at < 10_500
    expect hang_up(behind) == ""

    set_disk_fault(:ok)
    expect read_log() == ["Tacoma arrival Pier 3000"]
    asks_again = each(false, true)
    if asks_again { expect lay_up() == "OK\n" }
    sail(track([(:far, 12)], from: 9_000))
    expect read_log().size == if asks_again { 1 } else { 3 }
  })
}

test "a ferry that reports live can be laid up, unless it always has more to save" {
  with_server(() => {
    (sync, expected) = each((5ms, "OK\n"), (900ms, "OK\n"), (2s, "ERR try later\n"))
    set_disk_fault(:slow(sync))
    stream("Tacoma", ferry_request())
    var reply = ""
    for second, line in track([(:pier, 30)]) {
      stream("Tacoma", wire([line]))
      if second >= 5 and reply.is_empty() {
        request = if second == 5 { layup_request() } else { "" }
        reply = write_bytes("office", request, 1ms).bytes().utf8_lossy()
      }
    }

    expect reply == expected
  })
}

// Has a ferry that was last heard at Pier reappear at Far, and returns whether that's logged.
fn is_move_logged() -> Bool {
  sail(track([(:far, 12)], from: 900))
  log = read_log()
  expect log.is_empty() or log == ["Tacoma departure Pier 900", "Tacoma arrival Far 900"]
  not log.is_empty()
}

test "a layup that can't be saved is refused, and can be asked for again" {
  with_server(() => {
    sail(pier_to_far()[..12])
    set_disk_fault(:full)
    expect lay_up() == "ERR try later\n"

    set_disk_fault(:ok)
    asks_again = each(false, true)
    if asks_again { expect lay_up() == "OK\n" }
    expect is_move_logged() != asks_again
  })
}

test "whatever fails during a layup, it's kept if the office was sent OK" {
  with_server(() => {
    sail(pier_to_far()[..12])
    var reply = ""
    simulate(() => reply = lay_up_patiently())
    expect reply is "OK\n" | "ERR try later\n" | ""

    power_loss()
    start([])
    expect not (is_move_logged() and reply == "OK\n")
  })
}

test "a layup survives a power loss just after its OK, however slow the disk is" {
  with_server(() => {
    sail(pier_to_far()[..12])

    // With the slowest disk, an earlier layup is still being saved when this one stops waiting.
    sync = each(1s, 9s, 12s)
    set_disk_fault(:slow(sync))
    if each(false, true) {
      _ = write_bytes("earlier", layup_request(), 10ms)
      if sync > 10s { expect lay_up_patiently("hasty") == "ERR try later\n" }
    }

    expect lay_up_patiently() == "OK\n"
    power_loss()
    set_disk_fault(:ok)
    start([])
    expect not is_move_logged()
  })
}

test "a layup that's waiting its turn when the server stops is still saved" {
  with_server(() => {
    set_disk_fault(:slow(200ms))
    _ = write_bytes("backlog", ferry_request(track([(:pier, 600)])), 10ms)
    expect write_bytes("office", layup_request(), 10ms).bytes().is_empty()
    send_sigterm()
    expect write_bytes("office", "", 1s).bytes() == "OK\n"
    set_disk_fault(:ok)
    start([])
    expect not is_move_logged()
  })
}

test "layups that race with a ferry's streams repeat no event, and spare the other ferry" {
  with_server(() => {
    ferries = ["Tacoma", "Tacoma", "Yakima"]
    simulate(only: [], () => {
      _ = tasks.map_index(5, i => {
        if ferries.get(i) is some(ferry) {
          stream("boat-{i}", ferry_request(pier_to_far(), ferry))
        } else {
          expect lay_up_patiently("office-{i}") == "OK\n"
        }
      })
    })

    log = read_log()
    expect log.filter(event => event.starts_with("Tacoma")) == pier_to_far_events()
    expect log.filter(event => event.starts_with("Yakima")) == pier_to_far_events("Yakima")
  })
}

// ## Callers that queue up

type Machine = aboard | ashore | abroad
type Errand = report(Spot, LineCount) | lay_up

data Caller { machine: Machine, errand: Errand }

type Callers = List<Caller> where it.size <= 6

// Puts them behind a backlog, and ahead of a report that shows where the ferry was left.
fn behind_backlog(callers: Callers) -> List<Caller> {
  [Caller { machine: :aboard, errand: :report(:pier, 330) }].repeat(2)
    + callers
    + [Caller { machine: :aboard, errand: :report(:far, 12) }]
}

// What each caller sends. Each report takes up where the one before it ended.
fn requests(callers: [Caller], ferry: Str) -> List<Text> {
  var texts = List<Text>(), second = 0
  for caller in callers {
    match caller.errand {
      :report(spot, count) => {
        texts.push(ferry_request(track([(spot, count)], from: second), ferry))
        second += count
      }
      :lay_up => texts.push(layup_request(ferry))
    }
  }

  texts
}

// Has Tacoma's callers sign in, one just after another.
fn queue_up(callers: [Caller]) -> List<net.Conn> {
  var sockets = List<net.Conn>()
  for at, text in requests(callers, "Tacoma") {
    sockets.push(call_from(callers[at].machine.name, text))
  }

  sockets
}

// Returns the reply that each caller gets when nobody else is calling, which Yakima is used for.
fn call_one_at_a_time(callers: [Caller]) -> List<Text> {
  requests(callers, "Yakima").map(text => hang_up(call_from("aboard", text)))
}

fn log_of(ferry: Str) -> List<Text> {
  read_log().filter_map(event => event.strip_prefix(ferry).map(rest => "{rest}"))
}

test "callers that queue up do what they would one at a time, whatever their addresses" (
  drawn: Callers,
) {
  with_server(() => {
    callers = behind_backlog(drawn)
    set_disk_fault(:slow(200ms))
    replies = queue_up(callers).map(socket => hang_up(socket))

    set_disk_fault(:ok)
    expect replies == call_one_at_a_time(callers)
    expect log_of("Tacoma") == log_of("Yakima")
  })
}

test "whichever sync fails, the refused callers can call again in order, and nothing is lost" (
  drawn: Callers,
  luck: u8,
) {
  with_server(() => {
    callers = behind_backlog(drawn)
    set_disk_fault(:slow(200ms))
    sockets = queue_up(callers)
    wait(200ms * (luck % callers.count(it => it.errand is not :report(_, 0))))
    fail_one_sync()
    replies = sockets.map(socket => hang_up(socket))
    first = replies.find("ERR try later\n") else panic("nobody was refused")

    // A layup that isn't saved leaves no sentences waiting, so the rest are served without it.
    var served = copy callers
    if callers[first].errand is :lay_up {
      expect replies.count(reply => reply == "ERR try later\n") == 1
      _ = served.remove(first)
    } else {
      expect replies[first..].all(reply => reply == "ERR try later\n")
      for text in requests(callers, "Tacoma")[first..] {
        expect hang_up(call_from("aboard", text)) is "" | "OK\n"
      }
    }

    _ = call_one_at_a_time(served)
    expect log_of("Tacoma") == log_of("Yakima")
  })
}

test "a failed save refuses no idle connection, and nobody who calls afterward" {
  with_server(() => {
    stream("idle", ferry_request())
    set_disk_fault(:slow(1s))
    failing = call_from("aboard", ferry_request(track([(:pier, 600)])))
    fail_one_sync()
    expect hang_up(failing) == "ERR try later\n"

    expect lay_up() == "OK\n"
    stream("idle", wire(track([(:pier, 12), (:sea, 12)], from: 900)))
    expect read_log() == ["Tacoma departure Pier 912"]
  })
}

test "a layup doesn't go ahead of a backlog that a shutdown cuts off" {
  with_server(() => {
    set_disk_fault(:slow(each(700ms, 1s, 1_100ms, 1_600ms, 3s)))
    backlog = call_from("aboard", ferry_request(track([(:pier, 1_000)])))
    office = call_from("ashore", layup_request())
    send_sigterm()
    is_laid_up = (office.next() catch _ { none }) == "OK\n"  // A shutdown may reset it.
    _ = take backlog

    // The resend would undo a layup that had gone ahead of any of it.
    set_disk_fault(:ok)
    start([])
    sail(track([(:pier, 1_000)]))
    sail(track([(:far, 12)], from: 9_000))
    expect not is_laid_up or read_log().is_empty()
  })
}

test "a connection that was idle goes ahead of callers that signed in after it" {
  with_server(() => {
    lines = track([(:pier, 12), (:sea, 600), (:far, 12)])
    stream("earliest", ferry_request())
    set_disk_fault(:slow(1s))
    _ = write_bytes("backlog", ferry_request(lines[..612]), 10ms)
    office = call_from("ashore", layup_request())
    _ = write_bytes("earliest", wire(lines[612..]), 10ms)
    expect hang_up(office) == "OK\n"

    set_disk_fault(:ok)
    sail(track([(:pier, 12)], from: 9_000))
    expect read_log() == ["Tacoma departure Pier 12", "Tacoma arrival Far 612"]
  })
}

// ## The office's own cases

test "outages show in a day's trips, and fresh starts leave arrivals by themselves" {
  with_server(() => {
    sail(
      fixes(:pier, "08:01:00", "08:01:59")
        + fixes(:sea, "08:02:00", "08:02:02")
        + fixes(:sea, "08:02:23", "08:02:29")
        + [3, 4, 5, 6, 7].flat_map(minute => fixes(:pier, "08:0{minute}:00"))
        + fixes(:pier, "08:11:00")  // This time is wrong, so it's no `after` and no silence.
        + fixes(:sea, "08:07:01", "08:07:59")
        + fixes(:pier, "08:08:00", "08:08:59")
        + fixes(:sea, "09:00:00")
    )
    start([])
    sail(fixes(:sea, "09:00:01", "09:00:10") + fixes(:pier, "09:01:00", "09:01:59"))

    // Pier is moved out to sea, and then taken out and put back.
    moved = terminal("Pier", 47.8)
    restart_with([moved])
    sail(fixes(:pier, "09:02:00", "09:02:59") + fixes(:sea, "09:03:00", "09:03:59"))
    restart_with([])
    sail(fixes(:pier, "09:04:00", "09:04:59"))
    restart_with([moved])
    sail(fixes(:pier, "10:00:00", "10:00:59") + fixes(:sea, "10:01:00", "10:01:10"))

    // This is the next day's, so it isn't listed.
    sail(fixes(:pier, "00:00:00", "00:00:59", day: 2))
    expect read_trips("2027-01-01T00:00:00Z 2027-01-02T00:00:00Z") == [
      `{"ferry":"Tacoma","departure":{"number":1,"terminal":"Pier","time":"2027-01-01T08:02:00.000Z","after":"2027-01-01T08:01:59.000Z"},"arrival":{"number":2,"terminal":"Pier","time":"2027-01-01T08:03:00.000Z","after":"2027-01-01T08:02:29.000Z"},"seconds":60,"silent_seconds":0,"stay_seconds":null}`,
      `{"ferry":"Tacoma","departure":{"number":3,"terminal":"Pier","time":"2027-01-01T08:07:01.000Z","after":"2027-01-01T08:07:00.000Z"},"arrival":{"number":4,"terminal":"Pier","time":"2027-01-01T08:08:00.000Z","after":"2027-01-01T08:07:59.000Z"},"seconds":59,"silent_seconds":0,"stay_seconds":241}`,
      `{"ferry":"Tacoma","departure":{"number":5,"terminal":"Pier","time":"2027-01-01T09:00:00.000Z","after":"2027-01-01T08:08:59.000Z"},"arrival":{"number":6,"terminal":"Pier","time":"2027-01-01T09:01:00.000Z","after":"2027-01-01T09:00:10.000Z"},"seconds":60,"silent_seconds":3061,"stay_seconds":3120}`,
      `{"ferry":"Tacoma","departure":null,"arrival":{"number":7,"terminal":"Pier","time":"2027-01-01T09:03:00.000Z","after":"2027-01-01T09:02:59.000Z"},"seconds":null,"silent_seconds":null,"stay_seconds":null}`,
      `{"ferry":"Tacoma","departure":null,"arrival":{"number":8,"terminal":"Pier","time":"2027-01-01T10:01:00.000Z","after":"2027-01-01T10:00:59.000Z"},"seconds":null,"silent_seconds":null,"stay_seconds":null}`,
    ]
  })
}

const second_day = "2027-01-02T00:00:00Z 2027-01-03T00:00:00Z"

const crossing_out = `{"ferry":"Tacoma","departure":{"number":2,"terminal":"Pier","time":"2027-01-02T08:01:00.000Z","after":"2027-01-02T08:00:59.000Z"},"arrival":{"number":3,"terminal":"Far","time":"2027-01-02T08:30:00.000Z","after":"2027-01-02T08:29:59.000Z"},"seconds":1740,"silent_seconds":0,"stay_seconds":79200}`
const under_way = `{"ferry":"Tacoma","departure":{"number":4,"terminal":"Far","time":"2027-01-02T09:00:00.000Z","after":"2027-01-02T08:39:59.000Z"},"arrival":null,"seconds":null,"silent_seconds":null,"stay_seconds":1800}`
const crossing_back = `{"ferry":"Tacoma","departure":{"number":4,"terminal":"Far","time":"2027-01-02T09:00:00.000Z","after":"2027-01-02T08:39:59.000Z"},"arrival":{"number":5,"terminal":"Pier","time":"2027-01-02T09:20:00.000Z","after":"2027-01-02T09:09:59.000Z"},"seconds":1200,"silent_seconds":1801,"stay_seconds":1800}`
const newcomer = `{"ferry":"Yakima","departure":null,"arrival":{"number":6,"terminal":"Far","time":"2027-01-02T08:11:00.000Z","after":"2027-01-02T08:10:59.000Z"},"seconds":null,"silent_seconds":null,"stay_seconds":null}`

test "a span lists the trips that start in it, each whole" {
  with_server(() => {
    sail(fixes(:sea, "10:00:00", "10:00:59") + fixes(:pier, "10:01:00", "10:01:10"))
    sail(
      fixes(:pier, "08:00:00", "08:00:59", day: 2)
        + fixes(:sea, "08:01:00", "08:29:29", day: 2)
        + fixes(:far_margin, "08:29:30", "08:29:59", day: 2)
        + fixes(:far, "08:30:00", "08:39:59", day: 2)
    )
    expect ask(trips_request(second_day)) == "{crossing_out}\nEND\n"

    sail(fixes(:sea, "08:55:00", "08:55:01", day: 2) + fixes(:sea, "09:00:00", "09:09:59", day: 2))
    expect read_trips(second_day) == [crossing_out, under_way]

    start([])
    sail(fixes(:sea, "09:12:00", day: 2) + fixes(:pier, "09:20:00", "09:20:59", day: 2))
    expect read_trips(second_day) == [crossing_out, crossing_back]

    sail(
      fixes(:sea, "08:10:00", "08:10:59", day: 2) + fixes(:far, "08:11:00", "08:11:59", day: 2),
      "Yakima",
    )
    expect read_trips(second_day) == [crossing_out, newcomer, crossing_back]
    expect read_trips("2027-01-02T00:01:00-08:00 2027-01-02T00:11:00-08:00") == [crossing_out]
    expect read_trips("2027-01-02T08:11:00Z 2027-01-02T09:00:00Z") == [newcomer]
    expect read_trips("2027-01-02T08:20:00Z 2027-01-02T08:40:00Z").is_empty()
  })
}

test "trips are listed though their ferries and terminals are no longer configured" {
  with_server(() => {
    sail(pier_to_far() + track([(:sea, 12), (:pier, 12)], from: 900))
    sail(pier_to_far()[12..], "Yakima")
    trips = read_trips()
    expect trip_numbers(trips) == [(1, 2), (0, 5), (3, 4)]

    start([fleet(["other"])])
    restart_with([])
    expect read_trips() == trips
  })
}

test "trips take the office's token and a good span, and the log is as it was" {
  with_server(() => {
    sail(pier_to_far())
    sail(fixes(:sea, "08:10:00", "08:10:59") + fixes(:far, "08:11:00", "08:11:59"), "Yakima")
    expect trip_numbers(read_trips()) == [(1, 2), (0, 3)]

    expect ask("TRIPS {token_of("Tacoma")} {second_day}\n") == "ERR wrong token\n"
    midnight = "2027-01-02T00:00:00Z"
    for span in ["", midnight, "{midnight} {midnight}", "2027-01-02 2027-01-03", "{second_day} 1"] {
      expect ask(trips_request(span)) == "ERR bad first line\n"
    }

    expect read_log().size == 3
    expect ask("LOG {office_token} 2\n")
      == `{"number":3,"time":"2027-01-01T08:11:00.000Z","ferry":"Yakima","event":"arrival","terminal":"Far"}`
        + "\nEND\n"
  })
}

test "a ferry that's moved while it's laid up shows no sailing, and the other ferry does" {
  with_server(() => {
    sail(
      fixes(:far, "08:39:00", "08:39:59", day: 2)
        + fixes(:sea, "09:00:00", "09:09:59", day: 2)
        + fixes(:pier, "09:20:00", "09:20:59", day: 2)
    )
    sail(
      fixes(:sea, "08:10:00", "08:10:59", day: 2) + fixes(:far, "08:11:00", "08:11:59", day: 2),
      "Yakima",
    )

    (log, trips) = (ask(log_request()), read_trips())
    expect trip_numbers(trips) == [(0, 3), (1, 2)]
    expect lay_up("Tacoma") == "OK\n"
    expect ask(log_request()) == log and read_trips() == trips

    kill()
    start([])
    sail(fixes(:far, "07:00:00", "07:00:59", day: 4))
    expect ask(log_request()) == log

    fourth_day = "2027-01-04T00:00:00Z 2027-01-05T00:00:00Z"
    back_in_service = `{"ferry":"Tacoma","departure":{"number":4,"terminal":"Far","time":"2027-01-04T07:01:00.000Z","after":"2027-01-04T07:00:59.000Z"},"arrival":{"number":5,"terminal":"Pier","time":"2027-01-04T07:30:00.000Z","after":"2027-01-04T07:29:59.000Z"},"seconds":1740,"silent_seconds":0,"stay_seconds":null}`
    sail(fixes(:sea, "07:01:00", "07:29:59", day: 4) + fixes(:pier, "07:30:00", "07:30:59", day: 4))
    expect read_trips(fourth_day) == [back_in_service]

    never_laid_up = `{"ferry":"Yakima","departure":{"number":6,"terminal":"Far","time":"2027-01-04T07:00:00.000Z","after":"2027-01-02T08:11:59.000Z"},"arrival":null,"seconds":null,"silent_seconds":null,"stay_seconds":168540}`
    sail(fixes(:sea, "07:00:00", "07:00:59", day: 4), "Yakima")
    expect read_trips(fourth_day) == [never_laid_up, back_in_service]
  })
}

test "a ferry that's laid up while it's leaving stays connected, and has no departure" {
  with_server(() => {
    sail(fixes(:pier, "07:30:00", "07:30:59"))
    stream("Tacoma", ferry_request(fixes(:sea, "07:31:00", "07:31:07")))
    for _ in 0..2 { expect lay_up() == "OK\n" }
    stream("Tacoma", wire(fixes(:sea, "07:31:08", "07:31:59")))
    expect read_log().is_empty()

    stream("Tacoma", wire(fixes(:far, "07:32:00", "07:32:59")))
    expect read_trips() == [
      `{"ferry":"Tacoma","departure":null,"arrival":{"number":1,"terminal":"Far","time":"2027-01-01T07:32:00.000Z","after":"2027-01-01T07:31:59.000Z"},"seconds":null,"silent_seconds":null,"stay_seconds":null}`,
    ]
  })
}

test "a ferry whose layup is refused departs as usual" {
  with_server(() => {
    sail(fixes(:far, "07:32:00", "07:32:59"))
    for name in ["Tacoma", "Nobody"] {
      expect ask("LAYUP {token_of("Tacoma")} {name}\n") == "ERR wrong token\n"
    }

    for name in ["Nobody", "tacoma"] { expect lay_up(name) == "ERR unknown ferry\n" }
    expect ask("LAYUP {office_token}\n") == "ERR bad first line\n"
    sail(fixes(:sea, "07:33:00", "07:33:59"))
    expect read_log_by_clock() == ["Tacoma departure Far 07:33:00"]
  })
}

test "a ferry can be laid up before it has ever been heard" {
  with_server(() => {
    expect lay_up("Walla Walla") == "OK\n"
    sail(fixes(:pier, "08:00:00", "08:00:59") + fixes(:sea, "08:01:00", "08:01:59"), "Walla Walla")
    expect ask(log_request())
      == `{"number":1,"time":"2027-01-01T08:01:00.000Z","ferry":"Walla Walla","event":"departure","terminal":"Pier"}`
        + "\nEND\n"
  })
}

// Has Tacoma send the lines to a slow disk, and returns while the last are still to be saved.
fn send_backlog(lines: [Text]) -> net.Conn {
  set_disk_fault(:slow(1s))
  call_from("aboard", ferry_request(lines))
}

test "a layup from another address waits for both of a backlog's connections" {
  with_server(() => {
    sail(fixes(:far, "07:32:00", "07:32:59") + fixes(:sea, "07:33:00", "07:33:59"))
    _ = send_backlog(fixes(:sea, "00:00:00", "00:09:59", day: 2))
    _ = send_backlog(
      fixes(:sea, "00:10:00", "00:10:59", day: 2) + fixes(:pier, "00:11:00", "00:11:59", day: 2)
    )
    expect hang_up(call_from("ashore", layup_request())) == "OK\n"

    set_disk_fault(:ok)
    sail(fixes(:far, "01:00:00", "01:00:59", day: 2))
    expect read_log_by_clock() == ["Tacoma departure Far 07:33:00", "Tacoma arrival Pier 00:11:00"]
    trips = read_trips("2027-01-01T07:33:00Z 2027-01-01T07:33:01Z")
    expect trip_numbers(trips) == [(1, 2)] and json.decode<Trip>(trips[0]).seconds == 59_880
  })
}

test "a connection from another address waits for both of a backlog's connections" {
  with_server(() => {
    sail(fixes(:far, "01:00:00", "01:00:59"))
    _ = send_backlog(fixes(:sea, "02:00:00", "02:09:59"))
    _ = send_backlog(fixes(:sea, "02:10:00", "02:10:59") + fixes(:pier, "02:11:00", "02:11:59"))
    expect hang_up(call_from("ashore", ferry_request(fixes(:far, "03:00:00", "03:00:59")))) == ""

    set_disk_fault(:ok)
    expect read_log_by_clock() == [
      "Tacoma departure Far 02:00:00",
      "Tacoma arrival Pier 02:11:00",
      "Tacoma departure Pier 03:00:00",
      "Tacoma arrival Far 03:00:00",
    ]
  })
}

test "a layup that's waiting behind a backlog is refused if that can't be saved" {
  with_server(() => {
    sail(fixes(:far, "03:00:00", "03:00:59"))
    lines = fixes(:sea, "04:00:00", "04:49:59") + fixes(:pier, "04:50:00", "04:50:59")
    backlog = send_backlog(lines)
    office = call_from("aboard", layup_request())
    fail_one_sync()
    expect (hang_up(backlog), hang_up(office)) == ("ERR try later\n", "ERR try later\n")

    sail(lines)
    expect lay_up() == "OK\n"
    sail(fixes(:far, "05:00:00", "05:00:59"))
    expect read_log_by_clock() == ["Tacoma departure Far 04:00:00", "Tacoma arrival Pier 04:50:00"]
  })
}

test "a connection that's waiting behind a backlog is refused if that can't be saved" {
  with_server(() => {
    sail(fixes(:far, "05:00:00", "05:00:59"))
    lines = fixes(:sea, "06:00:00", "06:49:59") + fixes(:pier, "06:50:00", "06:50:59")
    later = fixes(:far, "07:00:00", "07:00:59")
    first = send_backlog(lines)
    second = call_from("aboard", ferry_request(later))
    fail_one_sync()
    expect (hang_up(first), hang_up(second)) == ("ERR try later\n", "ERR try later\n")

    sail(lines + later)
    expect read_log_by_clock() == [
      "Tacoma departure Far 06:00:00",
      "Tacoma arrival Pier 06:50:00",
      "Tacoma departure Pier 07:00:00",
      "Tacoma arrival Far 07:00:00",
    ]
  })
}

test "a very long line lets neither a layup nor a connection cut into a backlog" {
  with_server(() => {
    sail(fixes(:far, "07:00:00", "07:00:59"))
    _backlog = send_backlog(
      fixes(:sea, "08:00:00", "13:33:19")
        + ["\u{0}".repeat(200_000)]
        + fixes(:sea, "13:33:20", "13:34:19")
        + fixes(:pier, "13:34:20", "13:35:19")
    )

    later = fixes(:far, "14:00:00", "14:00:59")
    var expected: List<Text> = ["Tacoma departure Far 08:00:00", "Tacoma arrival Pier 13:34:20"]
    if each("layup", "connection") == "layup" {
      expect lay_up_patiently() == "OK\n"
      set_disk_fault(:ok)
      sail(later)
    } else {
      expect hang_up(call_from("aboard", ferry_request(later))) == ""
      set_disk_fault(:ok)
      expected += ["Tacoma departure Pier 14:00:00", "Tacoma arrival Far 14:00:00"]
    }

    expect read_log_by_clock() == expected
  })
}

test "no trip spans a layup, even after a crash" {
  with_server(() => {
    sail(fixes(:sea, "08:10:00", "08:10:59", day: 2) + fixes(:far, "08:11:00", "08:11:59", day: 2))
    sail(fixes(:sea, "07:00:00", "07:00:59", day: 4))
    expect lay_up() == "OK\n"
    kill()
    start([])

    sail(fixes(:sea, "22:00:00", "22:00:59", day: 5) + fixes(:pier, "22:01:00", "22:01:59", day: 5))
    expect read_trips("2027-01-04T07:00:00Z 2027-01-04T07:00:01Z") == [
      `{"ferry":"Tacoma","departure":{"number":2,"terminal":"Far","time":"2027-01-04T07:00:00.000Z","after":"2027-01-02T08:11:59.000Z"},"arrival":null,"seconds":null,"silent_seconds":null,"stay_seconds":168540}`,
    ]
    expect read_trips("2027-01-05T22:00:00Z 2027-01-06T00:00:00Z") == [
      `{"ferry":"Tacoma","departure":null,"arrival":{"number":3,"terminal":"Pier","time":"2027-01-05T22:01:00.000Z","after":"2027-01-05T22:00:59.000Z"},"seconds":null,"silent_seconds":null,"stay_seconds":null}`,
    ]
  })
}

test "no stay spans a layup, and the trips and stays after it are as ever" {
  with_server(() => {
    sail(fixes(:sea, "22:00:00", "22:00:59") + fixes(:pier, "22:01:00", "22:01:59"))
    expect lay_up() == "OK\n"
    sail(
      fixes(:pier, "23:00:00", "23:00:59")
        + fixes(:sea, "23:01:00", "23:29:59")
        + fixes(:far, "23:30:00", "23:30:59")
        + fixes(:sea, "23:31:00", "23:31:59")
    )

    expect read_log_by_clock() == [
      "Tacoma arrival Pier 22:01:00",
      "Tacoma departure Pier 23:01:00",
      "Tacoma arrival Far 23:30:00",
      "Tacoma departure Far 23:31:00",
    ]

    lines = read_trips("2027-01-01T23:00:00Z 2027-01-02T00:00:00Z")
    expect trip_numbers(lines) == [(2, 3), (4, 0)]
    (crossing, leaving) = (json.decode<Trip>(lines[0]), json.decode<Trip>(lines[1]))
    expect (crossing.seconds, crossing.silent_seconds, crossing.stay_seconds) == (1_740, 0, none)
    expect leaving.stay_seconds == 60
  })
}

// ## The model

type Mishap = nothing_happens | drop | crash

test "the server's log and trips match the model, through drops and crashes" (
  plan: model.Plan,
  mishaps: List<Mishap>,
) {
  with_server(() => {
    var is_connected = [false, false]
    for turn, action in model.script(plan) {
      mishap = mishaps.get(turn) else :nothing_happens
      if mishap is not :nothing_happens or action is :use_harbor(_) {
        for boat in model.Boat.all {
          if is_connected[boat.index] { close(boat.name) }
        }

        is_connected = [false, false]
      }

      if mishap is :crash {
        power_loss()
        start([])
      }

      match action {
        :use_harbor(file) => {
          write_file("harbor.json", file)
          start([])
        }
        :lay_up(boat) => expect lay_up(boat.ferry) == "OK\n"
        :send(boat, lines, log, trips) => {
          if not is_connected[boat.index] { stream(boat.name, ferry_request(ferry: boat.ferry)) }
          is_connected[boat.index] = true
          stream(boat.name, wire(lines))
          expect read_events(model.event_text) == log
          expect read_trips() == trips.map(it => it.line)
        }
      }
    }
  })
}
