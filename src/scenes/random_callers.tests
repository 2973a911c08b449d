// Queuing, with callers that are generated.
import net
import server/scenarios { close, set_disk_fault, wait, write_bytes }
import ../helpers { shuttle, shuttle_events, Spot, track }
import ./rig {
  call_from, fail_one_sync, ferry_request, hang_up, layup_request, read_log, wire, with_server,
}

with scenarios

type LineCount = Int where 0 <= it <= 330

// ## One voyage on several connections

// How a connection is left when the ferry moves on to its next one.
table Parting     | unfinished: Text  | is_closed: Bool {
  closed          | ""                | true
  cut_off         | "$GPRMC,"         | true
  silent          | ""                | false
  stalled         | "$GPRMC,"         | false
  stalled_in_junk | "x".repeat(2_000) | false
}

// One connection's share of a voyage. Lines that give no fix come before its fixes.
data Stretch { starts_idle: Bool, junk_lines: LineCount, fixes: LineCount, parting: Parting }

type Stretches = List<Stretch> where it.size <= 4

test "sentences that arrive in order all count, however they're shared among connections" (
  stretches: Stretches,
  is_disk_slow: Bool,
) {
  with_server(() => {
    if is_disk_slow { set_disk_fault(:slow(200ms)) }
    last = Stretch { starts_idle: false, junk_lines: 0, fixes: 11, parting: :silent }
    lines = shuttle(61)
    var sent = 0
    for number, stretch in stretches + [last] {
      name = "link-{number}"
      greeting = ferry_request()
      if stretch.starts_idle { _ = write_bytes(name, greeting, 30s) }

      junk = "$GPRMC,,V,,,,,,,,,,N*53\r\n".repeat(stretch.junk_lines)
      text = "{junk}{wire(lines[sent..sent + stretch.fixes])}{stretch.parting.unfinished}"
      _ = write_bytes(name, if stretch.starts_idle { text } else { greeting + text }, 10ms)
      if stretch.parting.is_closed { close(name) }
      sent += stretch.fixes
    }

    wait(30s)
    expect read_log() == shuttle_events(sent / 11 - 1)
  })
}

// ## Callers at several addresses

type Machine = aboard | ashore | abroad
type Errand = report(Spot, LineCount) | lay_up

data Caller { machine: Machine, errand: Errand }

type Callers = List<Caller> where it.size <= 6

// Puts them behind a backlog, and ahead of a report that shows where the ferry was left.
fn behind_backlog(callers: Callers) -> List<Caller> {
  [Caller { machine: :aboard, errand: :report(:pier, 330) }].repeat(2)
    + callers
    + [Caller { machine: :aboard, errand: :report(:far, 12) }]
}

// What each caller sends. Each report takes up where the one before it ended.
fn requests(callers: [Caller], ferry: Str) -> List<Text> {
  var texts = List<Text>(), second = 0
  for caller in callers {
    match caller.errand {
      :report(spot, count) => {
        texts.push(ferry_request(track([(spot, count)], from: second), ferry))
        second += count
      }
      :lay_up => texts.push(layup_request(ferry))
    }
  }

  texts
}

// Has Tacoma's callers sign in, one just after another.
fn queue_up(callers: [Caller]) -> List<net.Conn> {
  var sockets = List<net.Conn>()
  for at, text in requests(callers, "Tacoma") {
    sockets.push(call_from(callers[at].machine.name, text))
  }

  sockets
}

// Returns the reply that each caller gets when nobody else is calling, which Yakima is used for.
fn call_one_at_a_time(callers: [Caller]) -> List<Text> {
  requests(callers, "Yakima").map(text => hang_up(call_from("aboard", text)))
}

fn log_of(ferry: Str) -> List<Text> {
  read_log().filter_map(event => event.strip_prefix(ferry).map(rest => "{rest}"))
}

test "callers that queue up do what they would one at a time, whatever their addresses" (
  drawn: Callers,
) {
  with_server(() => {
    callers = behind_backlog(drawn)
    set_disk_fault(:slow(200ms))
    replies = queue_up(callers).map(socket => hang_up(socket))

    set_disk_fault(:ok)
    expect replies == call_one_at_a_time(callers)
    expect log_of("Tacoma") == log_of("Yakima")
  })
}

test "whichever sync fails, the refused callers can call again in order, and nothing is lost" (
  drawn: Callers,
  luck: u8,
) {
  with_server(() => {
    callers = behind_backlog(drawn)
    set_disk_fault(:slow(200ms))
    sockets = queue_up(callers)
    wait(200ms * (luck % callers.count(it => it.errand is not :report(_, 0))))
    fail_one_sync()
    replies = sockets.map(socket => hang_up(socket))
    first = replies.find("ERR try later\n") else panic("nobody was refused")

    // A layup that isn't saved leaves no sentences waiting, so the rest are served without it.
    var served = copy callers
    if callers[first].errand is :lay_up {
      expect replies.count(reply => reply == "ERR try later\n") == 1
      _ = served.remove(first)
    } else {
      expect replies[first..].all(reply => reply == "ERR try later\n")
      for text in requests(callers, "Tacoma")[first..] {
        expect hang_up(call_from("aboard", text)) is "" | "OK\n"
      }
    }

    _ = call_one_at_a_time(served)
    expect log_of("Tacoma") == log_of("Yakima")
  })
}
