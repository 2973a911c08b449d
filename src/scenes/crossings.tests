// Which fixes make an arrival or a departure.
import server/scenarios { start }
import ../helpers {
  fixes, pier_to_far, pier_to_far_events, sentence, shuttle, shuttle_events, Spot, track,
  track_time,
}
import ./rig {
  ferry_request, read_log, read_log_by_clock, restart_with, sail, stream, terminal, with_server,
}

with scenarios

test "wobbling across the edge gives one arrival and one departure" {
  with_server(() => {
    wobble = track([(Spot.pier_inner, 1), (Spot.pier_margin, 2)].repeat(20), from: 12)
    lines = track([(:sea, 12)]) + wobble + track([(:sea, 12)], from: 72)
    stream("Tacoma", ferry_request(lines))
    expect read_log() == ["Tacoma arrival Pier 12", "Tacoma departure Pier 72"]
  })
}

test "a ferry on the edge is logged even if its fixes within the radius are minutes apart" {
  with_server(() => {
    // It reports once a minute and every other fix is out, or each second and drifts out for
    // longer.
    (pace, fixes_out) = each((60, 1), (1, 70))
    wobble = ([Spot.pier_inner] + [Spot.pier_margin].repeat(fixes_out)).repeat(6)
    spots = [Spot.sea].repeat(12) + wobble + [Spot.sea].repeat(12)
    sail(List.filled_by(spots.size, at => sentence(spots[at], track_time(at * pace))))
    expect read_log()
      == ["Tacoma arrival Pier {12 * pace}", "Tacoma departure Pier {(12 + wobble.size) * pace}"]
  })
}

test "an outage among wild fixes is no trip, and hides no real one" {
  with_server(() => {
    sail(fixes(:pier, "08:00:00", "08:00:59") + fixes(:sea, "08:01:00", "08:01:02"))
    sail(fixes(:sea, "08:01:23", "08:01:24") + fixes(:pier, "08:01:25", "08:01:59"))
    expect read_log().is_empty()

    // This run's length is 9.5 seconds.
    sail(fixes(:sea, "08:02:00", "08:02:02") + fixes(:sea, "08:02:23", "08:02:28"))
    expect read_log().is_empty()
    sail(fixes(:sea, "08:02:29"))
    expect read_log_by_clock() == ["Tacoma departure Pier 08:02:00"]

    sail([3, 4, 5, 6, 7].flat_map(minute => fixes(:pier, "08:0{minute}:00")))
    expect read_log_by_clock(after: 1) == ["Tacoma arrival Pier 08:03:00"]
  })
}

// ## Wrong times

test "a backlog is logged whole though one of its sentences is dated a day late" {
  with_server(() => {
    lines = shuttle(11)
    sail(lines[..22] + [sentence(:sea, track_time(22) + 24h)] + lines[22..])
    expect read_log() == shuttle_events(21)
  })
}

test "one wrong time hides no events, and a real jump in time loses no fix" {
  with_server(() => {
    sail(fixes(:pier, "08:06:00", "08:07:00"))
    sail(
      fixes(:pier, "08:11:00")
        + fixes(:sea, "08:07:01", "08:07:59")
        + fixes(:pier, "08:08:00", "08:08:59")
    )
    expect read_log_by_clock() == ["Tacoma departure Pier 08:07:01", "Tacoma arrival Pier 08:08:00"]

    sail(fixes(:sea, "09:00:00"))
    expect read_log().size == 2
    start([])
    sail(fixes(:sea, "09:00:01", "09:00:10"))
    expect read_log_by_clock(after: 2) == ["Tacoma departure Pier 09:00:00"]
  })
}

// ## The harbor file

test "each terminal has its own margin" {
  with_server(() => {
    restart_with([
      terminal("Narrow", 47.609, `"radius_meters":200,"margin_meters":10`),
      terminal("Usual", 47.609),
      terminal("Wide", 47.609, `"radius_meters":200,"margin_meters":22000`),
    ])

    sail(track([(:pier, 12), (:pier_margin, 12), (:sea, 12), (:far, 12)]))
    expect read_log()
      == ["Tacoma departure Narrow 12", "Tacoma departure Usual 24", "Tacoma departure Wide 36"]
  })
}

test "a run lasts through a gap of max_gap_seconds, and no longer" {
  with_server(() => {
    (max_gap, extra) = (each(3, 300), each(0, 1))
    restart_with([terminal("Pier", 47.609)], "\{\"max_gap_seconds\":{max_gap}}")
    sail(track([(:pier, 12)]))
    sail(List.filled_by(5, i => sentence(:sea, track_time(12 + i * (max_gap + extra)))))
    expect read_log() == pier_to_far_events()[..if extra == 0 { 1 } else { 0 }]
  })
}

test "a ferry can be at two terminals whose circles overlap" {
  with_server(() => {
    // The roads reach from the berth out to sea.
    restart_with([terminal("Pier", 47.609), terminal("Roads", 47.7, `"radius_meters":12000`)])

    sail(track([(:far, 12), (:sea, 12), (:pier, 12), (:sea, 12), (:pier, 12), (:far, 12)]))
    expect read_log() == [
      "Tacoma arrival Roads 12",
      "Tacoma arrival Pier 24",
      "Tacoma departure Pier 36",
      "Tacoma arrival Pier 48",
      "Tacoma departure Pier 60",
      "Tacoma departure Roads 60",
    ]
  })
}

test "a terminal that's moved or resized logs nothing, though its edge passes a ferry" {
  with_server(() => {
    var second = 0
    for (latitude, radius) in [
      (47.609, 200),
      (47.6089, 220),
      (47.609, 20),
      (47.609, 180),  // The ferry is now in the margin.
      (47.609, 200),
      (47.7, 200),
      (47.61, 200),
    ] {
      restart_with([terminal("Pier", latitude, "\"radius_meters\":{radius}")])
      sail(track([(:pier_inner, 12)], from: second))
      expect read_log().is_empty()
      second += 12
    }

    sail(track([(:sea, 12)], from: second))
    expect read_log() == ["Tacoma departure Pier {second}"]
  })
}

test "a terminal that's taken out and put back starts afresh" {
  with_server(() => {
    pier = terminal("Pier", 47.609)
    sail(track([(:sea, 12), (:pier, 12)]))
    restart_with([])
    sail(track([(:sea, 12)], from: 24))
    restart_with([pier])
    sail(track([(:sea, 12), (:pier, 12)], from: 36))
    expect read_log() == ["Tacoma arrival Pier 12", "Tacoma arrival Pier 48"]
  })
}

test "a terminal that's moved, or taken out and put back, logs no departure" {
  with_server(() => {
    sail(fixes(:sea, "09:00:00", "09:00:10") + fixes(:pier, "09:01:00", "09:01:59"))
    expect read_log_by_clock() == ["Tacoma arrival Pier 09:01:00"]

    // Pier is moved out to sea, and the ferry follows it a minute later.
    (moved, far) = (terminal("Pier", 47.8), terminal("Far", 48.0))
    restart_with([moved, far])
    sail(fixes(:pier, "09:02:00", "09:02:59"))
    expect read_log().size == 1
    sail(fixes(:sea, "09:03:00", "09:03:59"))
    expect read_log_by_clock(after: 1) == ["Tacoma arrival Pier 09:03:00"]

    restart_with([far])
    sail(fixes(:pier, "09:04:00", "09:04:59"))
    restart_with([moved, far])
    sail(fixes(:pier, "10:00:00", "10:00:59"))
    expect read_log().size == 2

    // Neither another order nor writing out the usual margin is a fresh start.
    restart_with([far, terminal("Pier", 47.8, `"radius_meters":200,"margin_meters":50`)])
    sail(fixes(:sea, "10:01:00", "10:01:10"))
    expect read_log_by_clock(after: 2) == ["Tacoma arrival Pier 10:01:00"]
  })
}

test "an edit that's undone before a ferry's next fix counts is no fresh start for that ferry" {
  with_server(() => {
    pier = terminal("Pier", 47.609)
    berthed = track([(:pier, 12)])
    sail(berthed)
    sail(berthed, "Yakima")

    // Of these fixes, only Yakima's counts.
    restart_with(if each(false, true) { [] } else { [pier.replace("47.609", "47.7")] })
    sail(berthed + track([(:sea, 1)], from: 900))
    sail(track([(:pier, 1)], from: 12), "Yakima")

    restart_with([pier])
    gone = track([(:sea, 12)], from: 901)
    sail(gone)
    stream("Yakima", ferry_request(gone, "Yakima"))
    expect read_log() == ["Tacoma departure Pier 900"]
  })
}

test "a run carries on when the other terminals or the settings are edited" {
  with_server(() => {
    sail(pier_to_far()[..20])
    restart_with(
      [terminal("New", 47.7, `"radius_meters":9`), terminal("Pier", 47.609, `"radius_meters":2e2`)],
      `{"fixes":4,"seconds":9,"max_gap_seconds":5}`,
    )
    sail(pier_to_far()[20..21])
    expect read_log().is_empty()
    sail(pier_to_far()[21..22])
    expect read_log() == pier_to_far_events()[..1]
  })
}
