// Laying up a ferry. queuing.tests has the layups that wait behind a backlog.
import json
import tasks
import server/scenarios { kill, power_loss, send_sigterm, set_disk_fault, start, write_bytes }
import ../helpers { fixes, pier_to_far, pier_to_far_events, track }
import ./rig {
  ask, ferry_request, fleet, lay_up, lay_up_patiently, layup_request, log_request, near_misses,
  office_token, read_log, read_log_by_clock, read_trips, sail, stream, token_of, trip_numbers, wire,
  with_server,
}
import ../trip { Trip }

with scenarios

// Has a ferry that was last heard at Pier reappear at Far, and returns whether that's logged.
fn is_move_logged() -> Bool {
  sail(track([(:far, 12)], from: 900))
  log = read_log()
  expect log.is_empty() or log == ["Tacoma departure Pier 900", "Tacoma arrival Far 900"]
  not log.is_empty()
}

test "a ferry that's moved while it's laid up shows no sailing, and the other ferry does" {
  with_server(() => {
    sail(
      fixes(:far, "08:39:00", "08:39:59", day: 2)
        + fixes(:sea, "09:00:00", "09:09:59", day: 2)
        + fixes(:pier, "09:20:00", "09:20:59", day: 2)
    )
    sail(
      fixes(:sea, "08:10:00", "08:10:59", day: 2) + fixes(:far, "08:11:00", "08:11:59", day: 2),
      "Yakima",
    )

    (log, trips) = (ask(log_request()), read_trips())
    expect trip_numbers(trips) == [(0, 3), (1, 2)]
    expect lay_up("Tacoma") == "OK\n"
    expect ask(log_request()) == log and read_trips() == trips

    kill()
    start([])
    sail(fixes(:far, "07:00:00", "07:00:59", day: 4))
    expect ask(log_request()) == log

    fourth_day = "2027-01-04T00:00:00Z 2027-01-05T00:00:00Z"
    back_in_service = `{"ferry":"Tacoma","departure":{"number":4,"terminal":"Far","time":"2027-01-04T07:01:00.000Z","after":"2027-01-04T07:00:59.000Z"},"arrival":{"number":5,"terminal":"Pier","time":"2027-01-04T07:30:00.000Z","after":"2027-01-04T07:29:59.000Z"},"seconds":1740,"silent_seconds":0,"stay_seconds":null}`
    sail(fixes(:sea, "07:01:00", "07:29:59", day: 4) + fixes(:pier, "07:30:00", "07:30:59", day: 4))
    expect read_trips(fourth_day) == [back_in_service]

    never_laid_up = `{"ferry":"Yakima","departure":{"number":6,"terminal":"Far","time":"2027-01-04T07:00:00.000Z","after":"2027-01-02T08:11:59.000Z"},"arrival":null,"seconds":null,"silent_seconds":null,"stay_seconds":168540}`
    sail(fixes(:sea, "07:00:00", "07:00:59", day: 4), "Yakima")
    expect read_trips(fourth_day) == [never_laid_up, back_in_service]
  })
}

test "a ferry that's laid up while it's leaving stays connected, and has no departure" {
  with_server(() => {
    sail(fixes(:pier, "07:30:00", "07:30:59"))
    stream("Tacoma", ferry_request(fixes(:sea, "07:31:00", "07:31:07")))
    for _ in 0..2 { expect lay_up() == "OK\n" }
    stream("Tacoma", wire(fixes(:sea, "07:31:08", "07:31:59")))
    expect read_log().is_empty()

    stream("Tacoma", wire(fixes(:far, "07:32:00", "07:32:59")))
    expect read_trips() == [
      `{"ferry":"Tacoma","departure":null,"arrival":{"number":1,"terminal":"Far","time":"2027-01-01T07:32:00.000Z","after":"2027-01-01T07:31:59.000Z"},"seconds":null,"silent_seconds":null,"stay_seconds":null}`,
    ]
  })
}

test "a ferry can be laid up before it has ever been heard" {
  with_server(() => {
    expect lay_up("Walla Walla") == "OK\n"
    sail(fixes(:pier, "08:00:00", "08:00:59") + fixes(:sea, "08:01:00", "08:01:59"), "Walla Walla")
    expect ask(log_request())
      == `{"number":1,"time":"2027-01-01T08:01:00.000Z","ferry":"Walla Walla","event":"departure","terminal":"Pier"}`
        + "\nEND\n"
  })
}

test "no trip spans a layup, even after a crash" {
  with_server(() => {
    sail(fixes(:sea, "08:10:00", "08:10:59", day: 2) + fixes(:far, "08:11:00", "08:11:59", day: 2))
    sail(fixes(:sea, "07:00:00", "07:00:59", day: 4))
    expect lay_up() == "OK\n"
    kill()
    start([])

    sail(fixes(:sea, "22:00:00", "22:00:59", day: 5) + fixes(:pier, "22:01:00", "22:01:59", day: 5))
    expect read_trips("2027-01-04T07:00:00Z 2027-01-04T07:00:01Z") == [
      `{"ferry":"Tacoma","departure":{"number":2,"terminal":"Far","time":"2027-01-04T07:00:00.000Z","after":"2027-01-02T08:11:59.000Z"},"arrival":null,"seconds":null,"silent_seconds":null,"stay_seconds":168540}`,
    ]
    expect read_trips("2027-01-05T22:00:00Z 2027-01-06T00:00:00Z") == [
      `{"ferry":"Tacoma","departure":null,"arrival":{"number":3,"terminal":"Pier","time":"2027-01-05T22:01:00.000Z","after":"2027-01-05T22:00:59.000Z"},"seconds":null,"silent_seconds":null,"stay_seconds":null}`,
    ]
  })
}

test "no stay spans a layup, and the trips and stays after it are as ever" {
  with_server(() => {
    sail(fixes(:sea, "22:00:00", "22:00:59") + fixes(:pier, "22:01:00", "22:01:59"))
    expect lay_up() == "OK\n"
    sail(
      fixes(:pier, "23:00:00", "23:00:59")
        + fixes(:sea, "23:01:00", "23:29:59")
        + fixes(:far, "23:30:00", "23:30:59")
        + fixes(:sea, "23:31:00", "23:31:59")
    )

    expect read_log_by_clock() == [
      "Tacoma arrival Pier 22:01:00",
      "Tacoma departure Pier 23:01:00",
      "Tacoma arrival Far 23:30:00",
      "Tacoma departure Far 23:31:00",
    ]

    lines = read_trips("2027-01-01T23:00:00Z 2027-01-02T00:00:00Z")
    expect trip_numbers(lines) == [(2, 3), (4, 0)]
    (crossing, leaving) = (json.decode<Trip>(lines[0]), json.decode<Trip>(lines[1]))
    expect (crossing.seconds, crossing.silent_seconds, crossing.stay_seconds) == (1_740, 0, none)
    expect leaving.stay_seconds == 60
  })
}

// ## Names and refusals

test "a layup's name is the rest of the line, less the spaces around it" {
  with_server(() => {
    start([fleet(["Walla Walla", "Walla"])])
    for name in [
      "Walla  Walla",
      "Walla\tWalla",
      "Walla Walla Walla",
      "Wall",
      "desk",
      token_of("Walla Walla"),
    ] {
      expect lay_up(name) == "ERR unknown ferry\n"
    }

    sail(pier_to_far()[..12], "Walla Walla")
    stream("Walla", ferry_request(pier_to_far()[..12], "Walla"))
    expect ask("  LAYUP   {office_token}  Walla Walla  \r\n") == "OK\n"
    sail(pier_to_far()[12..], "Walla Walla")
    stream("Walla", wire(pier_to_far()[12..]))
    expect read_log()
      == ["Walla Walla arrival Far 24", "Walla departure Pier 12", "Walla arrival Far 24"]
  })
}

test "tabs can stand on each side of a layup's name" {
  with_server(() => {
    sail(fixes(:sea, "00:00:00", "00:00:59"), "Walla Walla")
    expect ask("LAYUP {office_token}\tWalla Walla\t\n") == "OK\n"
    sail(fixes(:far, "00:10:00", "00:10:59"), "Walla Walla")
    expect read_log().is_empty()
  })
}

test "a layup's errors are checked in order, and change nothing" {
  with_server(() => {
    sail(pier_to_far()[..20])
    for line in ["LAYUP", "LAYUP guess", "LAYUP {office_token}", "LAYUP {office_token}  \r"] {
      expect ask("{line}\nTacoma\n") == "ERR bad first line\n"
    }

    for guess in near_misses(office_token) + [token_of("Tacoma"), token_of("Yakima")] {
      for name in ["Tacoma", "nobody"] {
        expect ask("LAYUP {guess} {name}\n") == "ERR wrong token\n"
      }
    }

    expect lay_up("tacoma") == "ERR unknown ferry\n"
    stream("Yakima", ferry_request(ferry: "Yakima") + layup_request())

    // A ferry that's been heard is unknown while it has no token.
    start([fleet(["Yakima"])])
    expect lay_up() == "ERR unknown ferry\n"
    start([fleet(["Tacoma"])])
    sail(pier_to_far()[20..])
    expect read_log() == pier_to_far_events()
  })
}

test "a ferry whose layup is refused departs as usual" {
  with_server(() => {
    sail(fixes(:far, "07:32:00", "07:32:59"))
    for name in ["Tacoma", "Nobody"] {
      expect ask("LAYUP {token_of("Tacoma")} {name}\n") == "ERR wrong token\n"
    }

    for name in ["Nobody", "tacoma"] { expect lay_up(name) == "ERR unknown ferry\n" }
    expect ask("LAYUP {office_token}\n") == "ERR bad first line\n"
    sail(fixes(:sea, "07:33:00", "07:33:59"))
    expect read_log_by_clock() == ["Tacoma departure Far 07:33:00"]
  })
}

// ## Failures and races

test "a layup that can't be saved is refused, and can be asked for again" {
  with_server(() => {
    sail(pier_to_far()[..12])
    set_disk_fault(:full)
    expect lay_up() == "ERR try later\n"

    set_disk_fault(:ok)
    asks_again = each(false, true)
    if asks_again { expect lay_up() == "OK\n" }
    expect is_move_logged() != asks_again
  })
}

test "whatever fails during a layup, it's kept if the office was sent OK" {
  with_server(() => {
    sail(pier_to_far()[..12])
    var reply = ""
    simulate(() => reply = lay_up_patiently())
    expect reply is "OK\n" | "ERR try later\n" | ""

    power_loss()
    start([])
    expect not (is_move_logged() and reply == "OK\n")
  })
}

test "a layup survives a power loss just after its OK, however slow the disk is" {
  with_server(() => {
    sail(pier_to_far()[..12])

    // With the slowest disk, an earlier layup is still being saved when this one stops waiting.
    sync = each(1s, 9s, 12s)
    set_disk_fault(:slow(sync))
    if each(false, true) {
      _ = write_bytes("earlier", layup_request(), 10ms)
      if sync > 10s { expect lay_up_patiently("hasty") == "ERR try later\n" }
    }

    expect lay_up_patiently() == "OK\n"
    power_loss()
    set_disk_fault(:ok)
    start([])
    expect not is_move_logged()
  })
}

test "a layup that's waiting its turn when the server stops is still saved" {
  with_server(() => {
    set_disk_fault(:slow(200ms))
    _ = write_bytes("backlog", ferry_request(track([(:pier, 600)])), 10ms)
    expect write_bytes("office", layup_request(), 10ms).bytes().is_empty()
    send_sigterm()
    expect write_bytes("office", "", 1s).bytes() == "OK\n"
    set_disk_fault(:ok)
    start([])
    expect not is_move_logged()
  })
}

test "layups that race with a ferry's streams repeat no event, and spare the other ferry" {
  with_server(() => {
    ferries = ["Tacoma", "Tacoma", "Yakima"]
    simulate(only: [], () => {
      _ = tasks.map_index(5, i => {
        if ferries.get(i) is some(ferry) {
          stream("boat-{i}", ferry_request(pier_to_far(), ferry))
        } else {
          expect lay_up_patiently("office-{i}") == "OK\n"
        }
      })
    })

    log = read_log()
    expect log.filter(event => event.starts_with("Tacoma")) == pier_to_far_events()
    expect log.filter(event => event.starts_with("Yakima")) == pier_to_far_events("Yakima")
  })
}
