// A harbor for tests, and the sentences that a receiver would write in it.
import time

// Both terminals are on one meridian, where a minute of latitude is 1,853 meters.
pub const harbor_json = `
  {"terminals":[
    {"name":"North","latitude":47.6,"longitude":-122.3,"radius_meters":100},
    {"name":"South","latitude":47.5,"longitude":-122.3,"radius_meters":100}
  ]}
  `

pub table Spot | latitude: Str {
  north        | "4736.000"
  north_inner  | "4735.950"  // 93 meters from the center
  north_margin | "4735.940"  // 111 meters from the center
  sea          | "4733.000"
  south        | "4730.000"
}

pub fn with_checksum(body: Str) -> Text {
  var checksum: u8 = 0
  for byte in body.bytes { checksum ^= byte }
  "${body}*{checksum.hex(2).upper_ascii()}"
}

// Tracks count their seconds from here, so the longer ones run past midnight and into a new year.
pub fn track_time(second: Int) -> Moment {
  start = time.parse("1999-12-31T23:59:00Z") else panic("that's a valid time")
  start + Duration.from_seconds(second)
}

pub fn sentence(spot: Spot, at: Moment, status: Str = "A") -> Text {
  sentence_from(spot.latitude, at, status)
}

pub fn sentence_from(latitude: Str, at: Moment, status: Str = "A") -> Text {
  (date, clock) = (time.date(at), time.time_of_day(at))
  ddmmyy = (date.day * 10_000 + date.month * 100 + date.year % 100).zero_pad(6)
  hhmmss = (clock.hour * 10_000 + clock.minute * 100 + clock.second).zero_pad(6)
  with_checksum("GPRMC,{hhmmss},{status},{latitude},N,12218.000,W,0.0,0.0,{ddmmyy},,")
}

// Returns a sentence for each second of each stay.
pub fn track(stays: [(Spot, Int)], from: Int = 0) -> List<Text> {
  var lines = List<Text>()
  for (spot, seconds) in stays {
    for _ in 0..seconds { lines.push(sentence(spot, track_time(from + lines.size))) }
  }

  lines
}
