const pier = `{"name":"Pier","latitude":47.6,"longitude":-122.3,"radius_meters":100}`

fn read(terminals: Str, rest: Str = "") -> Harbor {
  json.decode_strict<Harbor>("\{\"terminals\":[{terminals}]{rest}}")
}

test "the margin is the 50 meters outside the radius" {
  terminal = read(pier).terminals[0]
  zones = [0.0, 99.0, 101.0, 149.0, 151.0].map(meters => {
    terminal.zone_of(Position { latitude: 47.6 + meters / 111_195.0, longitude: -122.3 })
  })

  expect zones == [:inside, :inside, :margin, :margin, :beyond]
}

test "a terminal can set its own margin, but can't do without one" {
  terminal = read(pier.replace("}", `,"margin_meters":10}`)).terminals[0]
  zones = [99.0, 101.0, 109.0, 111.0].map(meters => {
    terminal.zone_of(Position { latitude: 47.6 + meters / 111_195.0, longitude: -122.3 })
  })

  expect zones == [:inside, :margin, :margin, :beyond]
  expect read(pier.replace("}", `,"margin_meters":0}`)) fails json.Error { .. }
}

test "a terminal that makes no sense is refused" {
  (good, bad) = each(("Pier", " "), ("47.6", "90.1"), ("-122.3", "-180.1"), ("100", "0"))
  expect read(pier.replace(good, bad)) fails json.Error { .. }
}

test "two terminals can't share a name" {
  expect read("{pier},{pier.replace("Pier", "Quay")}").terminals.size == 2
  expect read("{pier},{pier}") fails json.Error { path: "terminals", .. }
}

test "the office can change what confirms a crossing, but not to a single fix" {
  expect read(pier, `,"confirmation":{"fixes":2}`).confirmation == Confirmation { fixes: 2 }
  expect read(pier, `,"confirmation":{"fixes":1}`) fails json.Error { .. }
}
