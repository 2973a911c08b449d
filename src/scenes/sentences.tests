// Which of a ferry's lines give a fix, however they arrive.
import time
import server/scenarios { checkpoint, close, wait }
import ../helpers {
  fixes, pier_to_far, pier_to_far_events, sentence, track, track_time, with_checksum,
}
import ./rig {
  ask, ferry_request, log_request, office_token, read_log, read_log_by_clock, sail, stream,
  token_of, wire, with_server,
}

with scenarios

const good_gga = "$GPGGA,123519,4807.038,N,01131.000,E,1,08,0.9,545.4,M,46.9,M,,*47"

// The sentence with zeros added to its last field, so that it has this many bytes.
fn padded_to(size: Int, line: Str) -> Text {
  padded = with_checksum(line[1..line.size - 3] + "0".repeat(size - line.size))
  expect padded.size == size
  padded
}

test "a trip is logged with its sentences' own times" {
  with_server(() => {
    lines = track([(:pier, 59), (:sea, 12), (:far, 12)])
    stream("Tacoma", "FERRY {token_of("Tacoma")}\r\n{wire(lines)}")
    departure = `{"number":1,"time":"1999-12-31T23:59:59.000Z","ferry":"Tacoma","event":"departure","terminal":"Pier"}`
    arrival = `{"number":2,"time":"2000-01-01T00:00:11.000Z","ferry":"Tacoma","event":"arrival","terminal":"Far"}`
    expect ask(log_request()) == "{departure}\n{arrival}\nEND\n"
    expect ask("LOG {office_token} 1\n") == "{arrival}\nEND\n"
  })
}

test "bad data doesn't move a ferry, or get in the way of the good data around it" {
  with_server(() => {
    stream("Tacoma", ferry_request())
    for second, line in pier_to_far() {
      later = track_time(100 + second)
      stream("Tacoma", wire([
        line,
        sentence(:pier, later, status: "V"),
        sentence(:pier, later).replace(",N,", ",S,"),
        good_gga,
        "{"x".repeat(1_025)}{sentence(:pier, later)}",
        "",
      ]))
    }

    expect read_log() == pier_to_far_events()
  })
}

test "a sentence isn't read behind a tag block, or if it ends in CR alone" {
  with_server(() => {
    sail(fixes(:far, "21:00:00", "21:00:59", day: 5))
    lines = fixes(:sea, "00:00:00", "00:00:59", day: 6)
    sail(lines.map(line => `\s:GP0001*5F\` + line))
    stream("Tacoma", ferry_request() + lines.map(line => "{line}\r").join(""))
    close("Tacoma")
    expect read_log().is_empty()

    sail(lines)
    expect read_log_by_clock() == ["Tacoma departure Far 00:00:00"]
  })
}

test "standard error reports the first discarded line of each kind on a connection" {
  with_server(() => {
    sail(fixes(:sea, "00:00:00", "00:00:59"))
    next_year = time.parse("2028-01-01T00:00:00Z") else panic("that's a valid time")
    lines = [
      sentence(:sea, Clock.now()).replace(",N,", ",S,"),
      sentence(:sea, Clock.now(), status: "V"),
      "hello",
      sentence(:sea, next_year),
      fixes(:sea, "00:00:59")[0],
      good_gga,
    ]

    for connection in ["first", "second"] {
      since = checkpoint()

      // The second copy comes in the same read on one connection, and later on the other.
      if connection == "first" {
        stream(connection, ferry_request(lines.repeat(2)))
      } else {
        stream(connection, ferry_request(lines))
        stream(connection, wire(lines))
      }

      expect since.log_lines().filter(line => line.contains("discarding")) == [
        `discarding input from Tacoma: "bad checksum"`,
        `discarding input from Tacoma: "void fix"`,
        `discarding input from Tacoma: "malformed line"`,
        `discarding input from Tacoma: "dated ahead of this server's clock"`,
        `discarding input from Tacoma: "no later than the ferry's latest fix"`,
      ]
    }

    expect read_log().is_empty()
  })
}

test "a fix from the future doesn't silence its ferry" {
  with_server(() => {
    wild = sentence(:sea, Clock.now() + each(6m, 50 * 365 * 24h))
    stream("Tacoma", ferry_request([wild] + pier_to_far()))
    expect read_log() == pier_to_far_events()
  })
}

test "a ferry is followed when the server's clock is a few minutes slow" {
  with_server(() => {
    from = (Clock.now() + 4m - track_time(0)).seconds()
    stream("Tacoma", ferry_request(track([(:sea, 12), (:pier, 12)], from)))
    expect read_log() == ["Tacoma arrival Pier {from + 12}"]
  })
}

test "sentences count the same however they're split across reads" {
  with_server(() => {
    for piece in "FERRY {token_of("Tacoma")}\r\n{wire(pier_to_far())}".bytes.chunks(each(7, 61)) {
      stream("Tacoma", piece.utf8_lossy())
    }

    expect read_log() == pier_to_far_events()
  })
}

test "a ferry stays connected when its reads end partway through a line for a long time" {
  with_server(() => {
    stream("Tacoma", ferry_request())
    for piece in wire(pier_to_far()).bytes.chunks(each(61, 17)) {
      stream("Tacoma", piece.utf8_lossy())
      wait(5m)
    }

    expect read_log() == pier_to_far_events()
  })
}

// ## Long lines

test "a line of 1,024 bytes counts, and a longer one doesn't" {
  with_server(() => {
    (size, ending) = (each(1_024, 1_025), each("\n", "\r\n"))
    lines = track([(:pier, 12), (:sea, 11)])
    padded = padded_to(size, lines[22])
    stream("Tacoma", "{ferry_request(lines[..22])}{padded}{ending}")
    expect read_log() == pier_to_far_events()[..if size == 1_024 { 1 } else { 0 }]
  })
}

test "the end of a line that's too long is never read as a sentence, wherever a read stops" {
  with_server(() => {
    (junk_size, held_back) = (each(0, 1, 2, 3, 100_000), each(1, 2, 1_026))
    lines = track([(:pier, 12), (:sea, 11)])
    padded = padded_to(1_024, lines[22])
    text = "{ferry_request(lines[..22])}{"x".repeat(junk_size)}{padded}\r\n"
    stream("Tacoma", text[..text.size - held_back])
    stream("Tacoma", text[text.size - held_back..])
    expect read_log() == pier_to_far_events()[..if junk_size == 0 { 1 } else { 0 }]

    stream("Tacoma", wire(lines[22..]))
    expect read_log() == pier_to_far_events()[..1]
  })
}
