// Dropped connections, restarts and a failing disk.
import server/scenarios {
  close, kill, power_loss, send_sigterm, set_disk_fault, start, write_bytes,
}
import ../helpers { pier_to_far, pier_to_far_events, track }
import ./rig { ask, ferry_request, log_request, read_log, sail, stream, wire, with_server }

with scenarios

test "a ferry can drop partway through every sentence, and carry on or start over" {
  with_server(() => {
    (lines, starts_over) = (pier_to_far(), each(false, true))
    for at, line in lines {
      whole = lines[if starts_over { 0 } else { at }..at + 1]
      stream("Tacoma", "{ferry_request(whole)}{line[..at]}")
      close("Tacoma")
    }

    expect read_log() == pier_to_far_events()
  })
}

test "a sentence that a drop cut off is never finished by the next connection" {
  with_server(() => {
    lines = track([(:pier, 12), (:sea, 11)])
    confirming = lines[22]
    cut = each(30, confirming.size)
    stream("Tacoma", "{ferry_request(lines[..22])}{confirming[..cut]}")
    close("Tacoma")
    stream("Tacoma", "{ferry_request()}{confirming[cut..]}\r\n")
    expect read_log().is_empty()

    stream("Tacoma", wire([confirming]))
    expect read_log() == ["Tacoma departure Pier 12"]
  })
}

test "a restart keeps the log, the ferry's place and a crossing that's half confirmed" {
  with_server(() => {
    stream("before", ferry_request(pier_to_far()[..30]))
    match each("stop", "kill", "power") {
      "stop" => send_sigterm()
      "kill" => kill()
      else => power_loss()
    }

    start([])
    expect read_log() == pier_to_far_events()[..1]
    stream("after", ferry_request(pier_to_far()[30..] + pier_to_far()))
    expect read_log() == pier_to_far_events()
  })
}

test "a ferry whose fixes can't be saved is told, and can send them again" {
  with_server(() => {
    stream("Tacoma", ferry_request(pier_to_far()[..20]))
    set_disk_fault(:full)
    expect ask(ferry_request(pier_to_far())) == "ERR try later\n"
    expect read_log().is_empty()

    set_disk_fault(:ok)
    stream("Tacoma", wire(pier_to_far()))
    expect read_log() == pier_to_far_events()
  })
}

// This runs many times, each with a different fault inside `simulate`: a crash, a power loss, a
// full disk or a failed sync.
test "whatever fails while a crossing is confirmed, it's logged exactly once" {
  with_server(() => {
    stream("before", ferry_request(pier_to_far()[..21]))
    simulate(() => _ = write_bytes("during", ferry_request(pier_to_far()[21..24]), 1s))
    seen = read_log()
    expect seen.is_empty() or seen == pier_to_far_events()[..1]

    stream("after", ferry_request(pier_to_far()))
    power_loss()
    start([])
    expect read_log() == pier_to_far_events()
  })
}

test "an event that the office has seen survives a power loss, however slow the disk is" {
  with_server(() => {
    sail(pier_to_far()[..20])
    set_disk_fault(:slow(3s))
    _ = write_bytes("before", ferry_request(pier_to_far()[20..24]), each(10ms, 2s, 10s))
    seen = write_bytes("office", log_request(), 500ms).bytes().utf8_lossy()
    power_loss()
    set_disk_fault(:ok)
    start([])
    expect ask(log_request()).starts_with(seen.trim_suffix("END\n"))
  })
}
