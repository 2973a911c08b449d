// A caller's first line, its token and its time limits.
import server/scenarios { server_log, start, wait, write_bytes }
import ../helpers { pier_to_far, pier_to_far_events }
import ./rig {
  all_time, ask, ferry_request, log_request, near_misses, office_token, read_log, sail, stream,
  token_of, wire, with_server,
}

with scenarios

test "a new log is empty" {
  with_server(() => {
    expect ask(log_request()) == "END\n"
    expect ask("LOG {office_token} 9223372036854775807\r\n") == "END\n"
    expect ask("TRIPS {office_token} {all_time}\r\n") == "END\n"
  })
}

test "a wrong token or a bad first line ends the connection" {
  with_server(() => {
    expect ask("LOG guess\nLOG {office_token}\n") == "ERR wrong token\n"
    for line in ["", "LOG", "LOG {office_token} -1", "LOG {office_token} 1 2", "x".repeat(2_000)] {
      expect ask("{line}\nLOG {office_token}\n") == "ERR bad first line\n"
    }
  })
}

test "a caller has ten seconds to finish its first line" {
  with_server(() => {
    for _ in 0..3 {
      expect not write_bytes("slow", "L", 1s).is_closed()
      wait(2s)
    }

    expect write_bytes("slow", "", 2s).is_closed()
  })
}

test "a ferry is disconnected after ten minutes of silence, which is no event" {
  with_server(() => {
    // It may fall silent between lines, partway through one, or in one that's being skipped.
    unfinished = each("", "$GPRMC,", "x".repeat(2_000))
    stream("Tacoma", ferry_request(pier_to_far()[..12]))
    wait(9m)
    stream("Tacoma", "{wire(pier_to_far()[12..20])}{unfinished}")
    wait(9m + 55s)
    stream("Tacoma", "")

    goodbye = write_bytes("Tacoma", "", 5s)
    expect goodbye.is_closed() and goodbye.bytes().is_empty()
    expect read_log().is_empty()

    stream("again", ferry_request(pier_to_far()[20..]))
    expect read_log() == pier_to_far_events()
  })
}

// ## Tokens

test "only a ferry's token moves a ferry, and only the office's reads the log" {
  with_server(() => {
    expect ask("FERRY {office_token}\n{wire(pier_to_far())}") == "ERR wrong token\n"
    expect ask("FERRY Tacoma\n{wire(pier_to_far())}") == "ERR wrong token\n"
    expect ask(wire(pier_to_far())) == "ERR bad first line\n"
    expect ask("LOG {token_of("Tacoma")}\n") == "ERR wrong token\n"
    expect read_log().is_empty()
  })
}

test "a token that's nearly right is refused, and guesses don't lock its owner out" {
  with_server(() => {
    for guess in near_misses(token_of("Tacoma")) {
      expect ask("FERRY {guess}\n{wire(pier_to_far())}") == "ERR wrong token\n"
    }

    expect read_log().is_empty()
    sail(pier_to_far())
    for guess in near_misses(office_token) { expect ask("LOG {guess}\n") == "ERR wrong token\n" }
    expect read_log() == pier_to_far_events()
    expect not server_log(0).any(line => line.contains("0123456789"))
  })
}

test "a ferry can't become another ferry, or the office, once it has signed in" {
  with_server(() => {
    stream("Yakima", ferry_request(ferry: "Yakima") + ferry_request(pier_to_far()) + log_request())
    expect read_log() == pier_to_far_events("Yakima")
  })
}

test "only the office is sent anything that depends on the log" {
  with_server(() => {
    if each(false, true) { sail(pier_to_far()) }
    token = each(token_of("Yakima"), token_of("Tacoma"), "desk")
    for after in ["", " 0", " 1", " 2", " 3"] {
      expect ask("LOG {token}{after}\n") == "ERR wrong token\n"
    }

    expect ask("TRIPS {token} {all_time}\n") == "ERR wrong token\n"
    stream("Yakima", ferry_request(pier_to_far(), "Yakima"))
  })
}

test "a token that's withdrawn stops working at the restart, and its ferry's visits carry on" {
  with_server(() => {
    sail(pier_to_far()[..20])
    start(["FERRY_TOKENS=Tacoma:{token_of("spare")}"])
    expect ask(ferry_request(pier_to_far())) == "ERR wrong token\n"
    expect read_log().is_empty()

    stream("Tacoma", "FERRY {token_of("spare")}\n{wire(pier_to_far()[20..])}")
    expect read_log() == pier_to_far_events()
  })
}
