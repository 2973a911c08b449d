test "an event is one line of JSON, whatever its names hold" {
  event = Event {
    time: Moment.from_ms(1_500),
    ferry: "Tacoma",
    direction: :arrival,
    terminal: "\"A\"\n",
  }

  expect event_line(7, event)
    == `{"number":7,"time":"1970-01-01T00:00:01.500Z","ferry":"Tacoma","event":"arrival","terminal":"\"A\"\n"}`
}
