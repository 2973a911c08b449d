// A harbor for tests, and the sentences that a receiver would write in it.
import time

// Everything is on one meridian, where a minute of latitude is 1,853 meters.
pub const harbor_json = `
  {"terminals":[
    {"name":"Pier","latitude":47.609,"longitude":-122.3,"radius_meters":200},
    {"name":"Far","latitude":48,"longitude":-122.3,"radius_meters":200}
  ]}
  `

// These are in order from south to north.
pub table Spot | latitude: Str {
  pier         | "4736.540"
  pier_inner   | "4736.644"  // 193 meters from Pier's center
  pier_margin  | "4736.654"  // 211 meters from Pier's center
  sea          | "4748.000"  // 21,238 meters from Pier's center, and 22,239 from Far's
  far_margin   | "4759.880"  // 222 meters from Far's center
  far          | "4800.000"
}

pub fn with_checksum(body: Str) -> Text {
  var checksum: u8 = 0
  for byte in body.bytes { checksum ^= byte }
  "${body}*{checksum.hex(2).upper_ascii()}"
}

// Tracks count their seconds from here, so the longer ones run past midnight and into a new year.
pub fn track_time(second: Int) -> Moment {
  start = time.parse("1999-12-31T23:59:00Z") else panic("that's a valid time")
  start + Duration.from_seconds(second)
}

pub fn sentence(spot: Spot, at: Moment, status: Str = "A") -> Text {
  sentence_from(spot.latitude, at, status)
}

pub fn sentence_from(latitude: Str, at: Moment, status: Str = "A") -> Text {
  (date, clock) = (time.date(at), time.time_of_day(at))
  ddmmyy = (date.day * 10_000 + date.month * 100 + date.year % 100).zero_pad(6)
  hhmmss = (clock.hour * 10_000 + clock.minute * 100 + clock.second).zero_pad(6)
  with_checksum("GPRMC,{hhmmss},{status},{latitude},N,12218.000,W,0.0,0.0,{ddmmyy},,")
}

// Returns a sentence for each second of each stay.
pub fn track(stays: [(Spot, Int)], from: Int = 0) -> List<Text> {
  var lines = List<Text>()
  for (spot, seconds) in stays {
    for _ in 0..seconds { lines.push(sentence(spot, track_time(from + lines.size))) }
  }

  lines
}
