// These tests run the real main on a simulated network, disk and clock.
import server/scenarios { checkpoint, close, send_sigterm, wait, write_bytes }

with scenarios

const office_token = "office-0123456789abcdef"

fn with_server(scenario: fn()) {
  scenarios.run(
    main,
    settings: ["--listen", "127.0.0.1:8090", "OFFICE_TOKENS=desk:{office_token}"],
    scenario,
  )
}

// Sends text on a new connection, and returns the reply, after which the server has to close it.
fn ask(text: Str) -> Text {
  reply = write_bytes("caller", text, 1s)
  expect reply.is_closed()
  close("caller")
  reply.bytes().utf8_lossy()
}

test "a new log is empty" {
  with_server(() => {
    expect ask("LOG {office_token}\n") == "END\n"
    expect ask("LOG {office_token} 9223372036854775807\r\n") == "END\n"
  })
}

test "a wrong token or a bad first line ends the connection" {
  with_server(() => {
    expect ask("LOG guess\nLOG {office_token}\n") == "ERR wrong token\n"
    for line in ["", "LOG", "LOG {office_token} -1", "LOG {office_token} 1 2", "x".repeat(2_000)] {
      expect ask("{line}\nLOG {office_token}\n") == "ERR bad first line\n"
    }
  })
}

test "a caller has ten seconds to finish its first line" {
  with_server(() => {
    for _ in 0..3 {
      expect not write_bytes("slow", "L", 1s).is_closed()
      wait(2s)
    }

    expect write_bytes("slow", "", 2s).is_closed()
  })
}

test "a shutdown doesn't wait for a silent caller" {
  with_server(() => {
    _ = write_bytes("silent", "", 1s)
    since = checkpoint()
    send_sigterm()
    expect since.exit_codes() == [0]
    expect checkpoint().at - since.at < 1000
  })
}
