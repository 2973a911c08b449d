// Connections and layups that come while a ferry's backlog is being saved.
import json
import net
import tasks
import server/scenarios {
  checkpoint, close, send_sigterm, set_disk_fault, start, wait, write_bytes,
}
import ../helpers { fixes, pier_to_far, pier_to_far_events, shuttle, shuttle_events, track }
import ./rig {
  call_from, fail_one_sync, ferry_request, hang_up, lay_up, lay_up_patiently, layup_request,
  read_log, read_log_by_clock, read_trips, sail, stream, trip_numbers, wire, with_server,
}
import ../trip { Trip }

with scenarios

// Has Tacoma send the lines to a slow disk, and returns while the last are still to be saved.
fn send_backlog(lines: [Text]) -> net.Conn {
  set_disk_fault(:slow(1s))
  call_from("aboard", ferry_request(lines))
}

// Has Tacoma send the lines to a disk whose syncs take two seconds. They go on several connections,
// so that the server's machine can hold all of them at once.
fn send_whole_backlog(lines: [Text]) {
  set_disk_fault(:slow(2s))
  for number, part in lines.chunks(765) {
    _ = write_bytes("backlog-{number}", ferry_request(part), 10ms)
  }
}

test "a long backlog is taken in quickly, even by a slow disk, and is listed whole" {
  with_server(() => {
    set_disk_fault(:slow(200ms))
    lines = shuttle(101)
    stream("Tacoma", ferry_request(lines))
    wait(30s)
    expect read_log() == shuttle_events(201)
  })
}

// ## Connections

test "a backlog isn't overtaken by the ferry's next connection" {
  with_server(() => {
    set_disk_fault(:slow(200ms))
    lines = shuttle(30)
    _ = write_bytes("backlog", ferry_request(lines.first_items(659)), 10ms)
    close("backlog")
    stream("live", ferry_request(lines[659..]))
    wait(30s)
    expect read_log() == shuttle_events(59)
  })
}

test "a connection from another address waits for both of a backlog's connections" {
  with_server(() => {
    sail(fixes(:far, "01:00:00", "01:00:59"))
    _ = send_backlog(fixes(:sea, "02:00:00", "02:09:59"))
    _ = send_backlog(fixes(:sea, "02:10:00", "02:10:59") + fixes(:pier, "02:11:00", "02:11:59"))
    expect hang_up(call_from("ashore", ferry_request(fixes(:far, "03:00:00", "03:00:59")))) == ""

    set_disk_fault(:ok)
    expect read_log_by_clock() == [
      "Tacoma departure Far 02:00:00",
      "Tacoma arrival Pier 02:11:00",
      "Tacoma departure Pier 03:00:00",
      "Tacoma arrival Far 03:00:00",
    ]
  })
}

test "connections that stream at once, even for the same ferry, log each event once" {
  with_server(() => {
    ferries = ["Tacoma", "Tacoma", "Yakima"]
    simulate(only: [], () => {
      _ = tasks.map_index(3, i => stream("boat-{i}", ferry_request(pier_to_far(), ferries[i])))
    })

    log = read_log()
    expect log.size == 4
    expect log.filter(event => event.starts_with("Tacoma")) == pier_to_far_events()
    expect log.map(event => event.replace("Yakima", "Tacoma")).sorted()
      == pier_to_far_events().repeat(2).sorted()
  })
}

test "a connection that was idle goes ahead of callers that signed in after it" {
  with_server(() => {
    lines = track([(:pier, 12), (:sea, 600), (:far, 12)])
    stream("earliest", ferry_request())
    set_disk_fault(:slow(1s))
    _ = write_bytes("backlog", ferry_request(lines[..612]), 10ms)
    office = call_from("ashore", layup_request())
    _ = write_bytes("earliest", wire(lines[612..]), 10ms)
    expect hang_up(office) == "OK\n"

    set_disk_fault(:ok)
    sail(track([(:pier, 12)], from: 9_000))
    expect read_log() == ["Tacoma departure Pier 12", "Tacoma arrival Far 612"]
  })
}

// ## Layups

test "a layup doesn't overtake a backlog that the server has received" {
  with_server(() => {
    set_disk_fault(:slow(200ms))
    lines = shuttle(30)
    for number, part in lines.chunks(each(660, 300)) {
      _ = write_bytes("backlog-{number}", ferry_request(part), 10ms)
    }

    expect lay_up_patiently() == "OK\n"
    sail(track([(:far, 12)], from: 9_000))
    wait(30s)
    expect read_log() == shuttle_events(59)
  })
}

test "a layup from another address waits for both of a backlog's connections" {
  with_server(() => {
    sail(fixes(:far, "07:32:00", "07:32:59") + fixes(:sea, "07:33:00", "07:33:59"))
    _ = send_backlog(fixes(:sea, "00:00:00", "00:09:59", day: 2))
    _ = send_backlog(
      fixes(:sea, "00:10:00", "00:10:59", day: 2) + fixes(:pier, "00:11:00", "00:11:59", day: 2)
    )
    expect hang_up(call_from("ashore", layup_request())) == "OK\n"

    set_disk_fault(:ok)
    sail(fixes(:far, "01:00:00", "01:00:59", day: 2))
    expect read_log_by_clock() == ["Tacoma departure Far 07:33:00", "Tacoma arrival Pier 00:11:00"]
    trips = read_trips("2027-01-01T07:33:00Z 2027-01-01T07:33:01Z")
    expect trip_numbers(trips) == [(1, 2)] and json.decode<Trip>(trips[0]).seconds == 59_880
  })
}

test "a very long line lets neither a layup nor a connection cut into a backlog" {
  with_server(() => {
    sail(fixes(:far, "07:00:00", "07:00:59"))
    _backlog = send_backlog(
      fixes(:sea, "08:00:00", "13:33:19")
        + ["\u{0}".repeat(200_000)]
        + fixes(:sea, "13:33:20", "13:34:19")
        + fixes(:pier, "13:34:20", "13:35:19")
    )

    later = fixes(:far, "14:00:00", "14:00:59")
    var expected: List<Text> = ["Tacoma departure Far 08:00:00", "Tacoma arrival Pier 13:34:20"]
    if each("layup", "connection") == "layup" {
      expect lay_up_patiently() == "OK\n"
      set_disk_fault(:ok)
      sail(later)
    } else {
      expect hang_up(call_from("aboard", ferry_request(later))) == ""
      set_disk_fault(:ok)
      expected += ["Tacoma departure Pier 14:00:00", "Tacoma arrival Far 14:00:00"]
    }

    expect read_log_by_clock() == expected
  })
}

test "a layup whose turn hasn't come in ten seconds is refused, and changes nothing" {
  with_server(() => {
    send_whole_backlog(track([(:sea, 3_000), (:pier, 60)]))
    asked = checkpoint()
    office = call_from("ashore", layup_request())
    behind = call_from("aboard", ferry_request(track([(:pier, 1)], from: 3_060)))
    expect hang_up(office) == "ERR try later\n"
    expect 10_000 <= checkpoint().at - asked.at < 10_500
    expect hang_up(behind) == ""

    set_disk_fault(:ok)
    expect read_log() == ["Tacoma arrival Pier 3000"]
    asks_again = each(false, true)
    if asks_again { expect lay_up() == "OK\n" }
    sail(track([(:far, 12)], from: 9_000))
    expect read_log().size == if asks_again { 1 } else { 3 }
  })
}

test "a layup doesn't wait for another ferry's backlog, and one that's refused ends no trip" {
  with_server(() => {
    sail(fixes(:sea, "20:59:00", "20:59:59", day: 5) + fixes(:far, "21:00:00", "21:00:59", day: 5))
    sail(fixes(:sea, "00:00:00", "00:00:59", day: 6))
    sail(fixes(:sea, "00:00:00", "00:00:59", day: 6), "Yakima")

    send_whole_backlog(
      fixes(:sea, "00:01:00", "00:50:59", day: 6) + fixes(:pier, "00:51:00", "00:51:59", day: 6)
    )
    asked = checkpoint()
    for_tacoma = call_from("ashore", layup_request("Tacoma"))
    expect hang_up(call_from("ashore", layup_request("Yakima"))) == "OK\n"
    expect checkpoint().at - asked.at < 10_000
    expect hang_up(for_tacoma) == "ERR try later\n"
    expect 10_000 <= checkpoint().at - asked.at < 10_500

    set_disk_fault(:ok)
    wait(5s)
    expect read_trips("2027-01-06T00:00:00Z 2027-01-07T00:00:00Z") == [
      `{"ferry":"Tacoma","departure":{"number":2,"terminal":"Far","time":"2027-01-06T00:00:00.000Z","after":"2027-01-05T21:00:59.000Z"},"arrival":{"number":3,"terminal":"Pier","time":"2027-01-06T00:51:00.000Z","after":"2027-01-06T00:50:59.000Z"},"seconds":3060,"silent_seconds":10741,"stay_seconds":10800}`,
    ]
  })
}

test "a ferry that reports live can be laid up, unless it always has more to save" {
  with_server(() => {
    (sync, expected) = each((5ms, "OK\n"), (900ms, "OK\n"), (2s, "ERR try later\n"))
    set_disk_fault(:slow(sync))
    stream("Tacoma", ferry_request())
    var reply = ""
    for second, line in track([(:pier, 30)]) {
      stream("Tacoma", wire([line]))
      if second >= 5 and reply.is_empty() {
        request = if second == 5 { layup_request() } else { "" }
        reply = write_bytes("office", request, 1ms).bytes().utf8_lossy()
      }
    }

    expect reply == expected
  })
}

// ## Backlogs that aren't saved

test "a layup that's waiting behind a backlog is refused if that can't be saved" {
  with_server(() => {
    sail(fixes(:far, "03:00:00", "03:00:59"))
    lines = fixes(:sea, "04:00:00", "04:49:59") + fixes(:pier, "04:50:00", "04:50:59")
    backlog = send_backlog(lines)
    office = call_from("aboard", layup_request())
    fail_one_sync()
    expect (hang_up(backlog), hang_up(office)) == ("ERR try later\n", "ERR try later\n")

    sail(lines)
    expect lay_up() == "OK\n"
    sail(fixes(:far, "05:00:00", "05:00:59"))
    expect read_log_by_clock() == ["Tacoma departure Far 04:00:00", "Tacoma arrival Pier 04:50:00"]
  })
}

test "a connection that's waiting behind a backlog is refused if that can't be saved" {
  with_server(() => {
    sail(fixes(:far, "05:00:00", "05:00:59"))
    lines = fixes(:sea, "06:00:00", "06:49:59") + fixes(:pier, "06:50:00", "06:50:59")
    later = fixes(:far, "07:00:00", "07:00:59")
    first = send_backlog(lines)
    second = call_from("aboard", ferry_request(later))
    fail_one_sync()
    expect (hang_up(first), hang_up(second)) == ("ERR try later\n", "ERR try later\n")

    sail(lines + later)
    expect read_log_by_clock() == [
      "Tacoma departure Far 06:00:00",
      "Tacoma arrival Pier 06:50:00",
      "Tacoma departure Pier 07:00:00",
      "Tacoma arrival Far 07:00:00",
    ]
  })
}

test "a failed save refuses no idle connection, and nobody who calls afterward" {
  with_server(() => {
    stream("idle", ferry_request())
    set_disk_fault(:slow(1s))
    failing = call_from("aboard", ferry_request(track([(:pier, 600)])))
    fail_one_sync()
    expect hang_up(failing) == "ERR try later\n"

    expect lay_up() == "OK\n"
    stream("idle", wire(track([(:pier, 12), (:sea, 12)], from: 900)))
    expect read_log() == ["Tacoma departure Pier 912"]
  })
}

test "a layup doesn't go ahead of a backlog that a shutdown cuts off" {
  with_server(() => {
    set_disk_fault(:slow(each(700ms, 1s, 1_100ms, 1_600ms, 3s)))
    backlog = call_from("aboard", ferry_request(track([(:pier, 1_000)])))
    office = call_from("ashore", layup_request())
    send_sigterm()
    is_laid_up = (office.next() catch _ { none }) == "OK\n"  // A shutdown may reset it.
    _ = take backlog

    // The resend would undo a layup that had gone ahead of any of it.
    set_disk_fault(:ok)
    start([])
    sail(track([(:pier, 1_000)]))
    sail(track([(:far, 12)], from: 9_000))
    expect not is_laid_up or read_log().is_empty()
  })
}
