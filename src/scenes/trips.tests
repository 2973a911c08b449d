// The office's lists of trips.
import json
import server/scenarios { power_loss, set_disk_fault, start, wait, write_bytes }
import ../helpers { fixes, pier_to_far, shuttle, shuttle_events, track, track_time }
import ./rig {
  ask, ferry_request, fleet, office_token, read_log, read_trips, restart_with, sail, terminal,
  token_of, trip_numbers, trips_request, with_server,
}
import ../trip { Trip }

with scenarios

const second_day = "2027-01-02T00:00:00Z 2027-01-03T00:00:00Z"

const crossing_out = `{"ferry":"Tacoma","departure":{"number":2,"terminal":"Pier","time":"2027-01-02T08:01:00.000Z","after":"2027-01-02T08:00:59.000Z"},"arrival":{"number":3,"terminal":"Far","time":"2027-01-02T08:30:00.000Z","after":"2027-01-02T08:29:59.000Z"},"seconds":1740,"silent_seconds":0,"stay_seconds":79200}`
const under_way = `{"ferry":"Tacoma","departure":{"number":4,"terminal":"Far","time":"2027-01-02T09:00:00.000Z","after":"2027-01-02T08:39:59.000Z"},"arrival":null,"seconds":null,"silent_seconds":null,"stay_seconds":1800}`
const crossing_back = `{"ferry":"Tacoma","departure":{"number":4,"terminal":"Far","time":"2027-01-02T09:00:00.000Z","after":"2027-01-02T08:39:59.000Z"},"arrival":{"number":5,"terminal":"Pier","time":"2027-01-02T09:20:00.000Z","after":"2027-01-02T09:09:59.000Z"},"seconds":1200,"silent_seconds":1801,"stay_seconds":1800}`
const newcomer = `{"ferry":"Yakima","departure":null,"arrival":{"number":6,"terminal":"Far","time":"2027-01-02T08:11:00.000Z","after":"2027-01-02T08:10:59.000Z"},"seconds":null,"silent_seconds":null,"stay_seconds":null}`

test "a span lists the trips that start in it, each whole" {
  with_server(() => {
    sail(fixes(:sea, "10:00:00", "10:00:59") + fixes(:pier, "10:01:00", "10:01:10"))
    sail(
      fixes(:pier, "08:00:00", "08:00:59", day: 2)
        + fixes(:sea, "08:01:00", "08:29:29", day: 2)
        + fixes(:far_margin, "08:29:30", "08:29:59", day: 2)
        + fixes(:far, "08:30:00", "08:39:59", day: 2)
    )
    expect ask(trips_request(second_day)) == "{crossing_out}\nEND\n"

    sail(fixes(:sea, "08:55:00", "08:55:01", day: 2) + fixes(:sea, "09:00:00", "09:09:59", day: 2))
    expect read_trips(second_day) == [crossing_out, under_way]

    start([])
    sail(fixes(:sea, "09:12:00", day: 2) + fixes(:pier, "09:20:00", "09:20:59", day: 2))
    expect read_trips(second_day) == [crossing_out, crossing_back]

    sail(
      fixes(:sea, "08:10:00", "08:10:59", day: 2) + fixes(:far, "08:11:00", "08:11:59", day: 2),
      "Yakima",
    )
    expect read_trips(second_day) == [crossing_out, newcomer, crossing_back]
    expect read_trips("2027-01-02T00:01:00-08:00 2027-01-02T00:11:00-08:00") == [crossing_out]
    expect read_trips("2027-01-02T08:11:00Z 2027-01-02T09:00:00Z") == [newcomer]
    expect read_trips("2027-01-02T08:20:00Z 2027-01-02T08:40:00Z").is_empty()
  })
}

test "outages show in a day's trips, and fresh starts leave arrivals by themselves" {
  with_server(() => {
    sail(
      fixes(:pier, "08:01:00", "08:01:59")
        + fixes(:sea, "08:02:00", "08:02:02")
        + fixes(:sea, "08:02:23", "08:02:29")
        + [3, 4, 5, 6, 7].flat_map(minute => fixes(:pier, "08:0{minute}:00"))
        + fixes(:pier, "08:11:00")  // This time is wrong, so it's no `after` and no silence.
        + fixes(:sea, "08:07:01", "08:07:59")
        + fixes(:pier, "08:08:00", "08:08:59")
        + fixes(:sea, "09:00:00")
    )
    start([])
    sail(fixes(:sea, "09:00:01", "09:00:10") + fixes(:pier, "09:01:00", "09:01:59"))

    // Pier is moved out to sea, and then taken out and put back.
    moved = terminal("Pier", 47.8)
    restart_with([moved])
    sail(fixes(:pier, "09:02:00", "09:02:59") + fixes(:sea, "09:03:00", "09:03:59"))
    restart_with([])
    sail(fixes(:pier, "09:04:00", "09:04:59"))
    restart_with([moved])
    sail(fixes(:pier, "10:00:00", "10:00:59") + fixes(:sea, "10:01:00", "10:01:10"))

    // This is the next day's, so it isn't listed.
    sail(fixes(:pier, "00:00:00", "00:00:59", day: 2))
    expect read_trips("2027-01-01T00:00:00Z 2027-01-02T00:00:00Z") == [
      `{"ferry":"Tacoma","departure":{"number":1,"terminal":"Pier","time":"2027-01-01T08:02:00.000Z","after":"2027-01-01T08:01:59.000Z"},"arrival":{"number":2,"terminal":"Pier","time":"2027-01-01T08:03:00.000Z","after":"2027-01-01T08:02:29.000Z"},"seconds":60,"silent_seconds":0,"stay_seconds":null}`,
      `{"ferry":"Tacoma","departure":{"number":3,"terminal":"Pier","time":"2027-01-01T08:07:01.000Z","after":"2027-01-01T08:07:00.000Z"},"arrival":{"number":4,"terminal":"Pier","time":"2027-01-01T08:08:00.000Z","after":"2027-01-01T08:07:59.000Z"},"seconds":59,"silent_seconds":0,"stay_seconds":241}`,
      `{"ferry":"Tacoma","departure":{"number":5,"terminal":"Pier","time":"2027-01-01T09:00:00.000Z","after":"2027-01-01T08:08:59.000Z"},"arrival":{"number":6,"terminal":"Pier","time":"2027-01-01T09:01:00.000Z","after":"2027-01-01T09:00:10.000Z"},"seconds":60,"silent_seconds":3061,"stay_seconds":3120}`,
      `{"ferry":"Tacoma","departure":null,"arrival":{"number":7,"terminal":"Pier","time":"2027-01-01T09:03:00.000Z","after":"2027-01-01T09:02:59.000Z"},"seconds":null,"silent_seconds":null,"stay_seconds":null}`,
      `{"ferry":"Tacoma","departure":null,"arrival":{"number":8,"terminal":"Pier","time":"2027-01-01T10:01:00.000Z","after":"2027-01-01T10:00:59.000Z"},"seconds":null,"silent_seconds":null,"stay_seconds":null}`,
    ]
  })
}

test "an arrival that's logged after a departure, but is earlier, is a trip by itself" {
  with_server(() => {
    // The ferry touches Edge, and waits in its margin while it leaves Pier.
    restart_with([
      terminal("Pier", 47.609, `"radius_meters":20,"margin_meters":180`),
      terminal("Edge", 47.8, `"radius_meters":100,"margin_meters":22000`),
    ])

    sail(track([(:far, 13)]))
    sail(track([(:pier, 12), (:sea, 1), (:pier, 1), (:pier_margin, 12), (:sea, 4)], from: 13))
    expect read_log()
      == ["Tacoma arrival Pier 13", "Tacoma departure Pier 27", "Tacoma arrival Edge 25"]
    expect trip_numbers(read_trips()) == [(0, 1), (0, 3), (2, 0)]
  })
}

test "a silence among fixes that are already across still shows in the trip" {
  with_server(() => {
    // The ferry is inside Roads from before the silence, and so from before its departure's
    // `after`.
    restart_with([
      terminal("Pier", 47.609, `"radius_meters":20,"margin_meters":180`),
      terminal("Roads", 47.8, `"radius_meters":21100`),
    ])

    sail(track([(:pier, 12), (:pier_inner, 3)]) + track([(:sea, 12)], from: 100))
    [line] = read_trips() else panic("there should be one trip")
    trip = json.decode<Trip>(line)
    expect (trip.departure?.after, trip.arrival?.after) == (track_time(14), track_time(11))
    expect (trip.seconds, trip.silent_seconds) == (0, 86)
  })
}

test "trips are listed though their ferries and terminals are no longer configured" {
  with_server(() => {
    sail(pier_to_far() + track([(:sea, 12), (:pier, 12)], from: 900))
    sail(pier_to_far()[12..], "Yakima")
    trips = read_trips()
    expect trip_numbers(trips) == [(1, 2), (0, 5), (3, 4)]

    start([fleet(["other"])])
    restart_with([])
    expect read_trips() == trips
  })
}

test "trips take the office's token and a good span, and the log is as it was" {
  with_server(() => {
    sail(pier_to_far())
    sail(fixes(:sea, "08:10:00", "08:10:59") + fixes(:far, "08:11:00", "08:11:59"), "Yakima")
    expect trip_numbers(read_trips()) == [(1, 2), (0, 3)]

    expect ask("TRIPS {token_of("Tacoma")} {second_day}\n") == "ERR wrong token\n"
    midnight = "2027-01-02T00:00:00Z"
    for span in ["", midnight, "{midnight} {midnight}", "2027-01-02 2027-01-03", "{second_day} 1"] {
      expect ask(trips_request(span)) == "ERR bad first line\n"
    }

    expect read_log().size == 3
    expect ask("LOG {office_token} 2\n")
      == `{"number":3,"time":"2027-01-01T08:11:00.000Z","ferry":"Yakima","event":"arrival","terminal":"Far"}`
        + "\nEND\n"
  })
}

// ## Slow readers and failures

test "ferries are recorded while the office is slow to read, and its list is of one moment" {
  with_server(() => {
    lines = shuttle(700)
    sail(lines[..22 * 690])
    wait(30s)
    before = ask(trips_request())
    expect before.lines().size == 691

    begun = write_bytes("slow", trips_request(), 0s).bytes()
    wait(1s)
    expect begun.size + (64 << 10) < before.size
    sail(lines[22 * 690..])
    expect read_log() == shuttle_events(1_399)
    expect begun + write_bytes("slow", "", 5s).bytes() == before
  })
}

test "whatever fails during a trip, it ends up with the same figures" {
  with_server(() => {
    lines = track([(:pier, 12)]) + track([(:sea, 12), (:far, 12)], from: 100)
    sail(lines[..12])
    simulate(() => _ = write_bytes("during", ferry_request(lines[12..]), 1s))
    sail(lines)
    power_loss()
    start([])
    [line] = read_trips() else panic("there should be one trip")
    trip = json.decode<Trip>(line)
    expect (trip.departure?.after, trip.arrival?.after) == (track_time(11), track_time(111))
    expect (trip.seconds, trip.silent_seconds) == (12, 89)
  })
}

test "a trip that the office has seen survives a power loss, however slow the disk is" {
  with_server(() => {
    sail(pier_to_far()[..30])
    lone = read_trips()
    set_disk_fault(:slow(3s))
    _ = write_bytes("before", ferry_request(pier_to_far()[30..]), each(10ms, 2s, 10s))
    seen = read_trips()
    power_loss()
    set_disk_fault(:ok)
    start([])
    expect seen == lone or read_trips() == seen
    expect read_trips() == lone or trip_numbers(read_trips()) == [(1, 2)]
  })
}
