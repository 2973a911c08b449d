// Starting and stopping, and the whole server against the model. The other scenes are in scenes/.
import server/scenarios {
  checkpoint, close, power_loss, send_sigterm, start, write_bytes, write_file,
}
import ./scenes/rig {
  ferry_request, lay_up, office_token, read_events, read_trips, stream, wire, with_server,
}
import ./model

with scenarios

test "a shutdown doesn't wait for a silent caller" {
  with_server(() => {
    _ = write_bytes("silent", "", 1s)
    since = checkpoint()
    send_sigterm()
    expect since.exit_codes() == [0]
    expect checkpoint().at - since.at < 1000
  })
}

test "the server won't start if a ferry has the office's token" {
  with_server(() => {
    send_sigterm()
    since = checkpoint()
    start(["FERRY_TOKENS=Tacoma:{office_token}"])
    expect since.exit_codes() == [2]
  })
}

// ## The model

type Mishap = nothing_happens | drop | crash

test "the server's log and trips match the model, through drops and crashes" (
  plan: model.Plan,
  mishaps: List<Mishap>,
) {
  with_server(() => {
    var is_connected = [false, false]
    for turn, action in model.script(plan) {
      mishap = mishaps.get(turn) else :nothing_happens
      if mishap is not :nothing_happens or action is :use_harbor(_) {
        for boat in model.Boat.all {
          if is_connected[boat.index] { close(boat.name) }
        }

        is_connected = [false, false]
      }

      if mishap is :crash {
        power_loss()
        start([])
      }

      match action {
        :use_harbor(file) => {
          write_file("harbor.json", file)
          start([])
        }
        :lay_up(boat) => expect lay_up(boat.ferry) == "OK\n"
        :send(boat, lines, log, trips) => {
          if not is_connected[boat.index] { stream(boat.name, ferry_request(ferry: boat.ferry)) }
          is_connected[boat.index] = true
          stream(boat.name, wire(lines))
          expect read_events(model.event_text) == log
          expect read_trips() == trips.map(it => it.line)
        }
      }
    }
  })
}
