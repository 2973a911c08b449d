// Starting and stopping, and the whole server against the model. The other scenes are in scenes/.
import server/scenarios {
  checkpoint, close, power_loss, run_command, send_sigterm, start, write_bytes, write_file,
}
import ./helpers { pier_to_far, pier_to_far_events }
import ./scenes/rig {
  ferry_request, lay_up, office_token, read_events, read_log, read_trips, restart_with, sail,
  stream, terminal, wire, with_server,
}
import ./model

with scenarios

test "a shutdown doesn't wait for a silent caller" {
  with_server(() => {
    _ = write_bytes("silent", "", 1s)
    since = checkpoint()
    send_sigterm()
    expect since.exit_codes() == [0]
    expect checkpoint().at - since.at < 1000
  })
}

test "the server won't start if a ferry has the office's token" {
  with_server(() => {
    send_sigterm()
    since = checkpoint()
    start(["FERRY_TOKENS=Tacoma:{office_token}"])
    expect since.exit_codes() == [2]
  })
}

test "a second server on the same data folder exits with 3, and the first carries on" {
  with_server(() => {
    sail(pier_to_far())
    second = run_command("--listen 0.0.0.0:8091 --harbor harbor.json")
    expect (second.exit_code, second.stdout) == (3, "")
    expect read_log() == pier_to_far_events()
  })
}

test "a bad harbor file exits with 2 and names the field, and the log is kept" {
  with_server(() => {
    sail(pier_to_far())
    send_sigterm()
    since = checkpoint()
    restart_with([terminal("Pier", 47.609, `"radius_meters":0`)])
    expect (since.exit_codes(), since.output()) == ([2], "")
    expect since.was_logged("radius_meters")

    restart_with([terminal("Pier", 47.609)])
    expect read_log() == pier_to_far_events()
  })
}

// ## The model

type Mishap = nothing_happens | drop | crash

test "the server's log and trips match the model, through drops and crashes" (
  plan: model.Plan,
  mishaps: List<Mishap>,
) {
  with_server(() => {
    var is_connected = [false, false]
    for turn, action in model.script(plan) {
      mishap = mishaps.get(turn) else :nothing_happens
      if mishap is not :nothing_happens or action is :use_harbor(_) {
        for boat in model.Boat.all {
          if is_connected[boat.index] { close(boat.name) }
        }

        is_connected = [false, false]
      }

      if mishap is :crash {
        power_loss()
        start([])
      }

      match action {
        :use_harbor(file) => {
          write_file("harbor.json", file)
          start([])
        }
        :lay_up(boat) => expect lay_up(boat.ferry) == "OK\n"
        :send(boat, lines, log, trips) => {
          if not is_connected[boat.index] { stream(boat.name, ferry_request(ferry: boat.ferry)) }
          is_connected[boat.index] = true
          stream(boat.name, wire(lines))
          expect read_events(model.event_text) == log
          expect read_trips() == trips.map(it => it.line)
        }
      }
    }
  })
}
