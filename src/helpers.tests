// A harbor for tests, and the sentences that a receiver would write in it.
import time

// Everything is on one meridian, where a minute of latitude is 1,853 meters.
pub const harbor_json = `
  {"terminals":[
    {"name":"Pier","latitude":47.609,"longitude":-122.3,"radius_meters":200},
    {"name":"Far","latitude":48,"longitude":-122.3,"radius_meters":200}
  ]}
  `

// These are in order from south to north.
pub table Spot | latitude: Str {
  pier         | "4736.540"
  pier_inner   | "4736.644"  // 193 meters from Pier's center
  pier_margin  | "4736.654"  // 211 meters from Pier's center
  sea          | "4748.000"  // 21,238 meters from Pier's center, and 22,239 from Far's
  far_margin   | "4759.880"  // 222 meters from Far's center
  far          | "4800.000"
}

pub fn with_checksum(body: Str) -> Text {
  var checksum: u8 = 0
  for byte in body.bytes { checksum ^= byte }
  "${body}*{checksum.hex(2).upper_ascii()}"
}

// Tracks count their seconds from here, so the longer ones run past midnight and into a new year.
pub fn track_time(second: Int) -> Moment {
  start = time.parse("1999-12-31T23:59:00Z") else panic("that's a valid time")
  start + Duration.from_seconds(second)
}

pub fn sentence(spot: Spot, at: Moment, status: Str = "A") -> Text {
  sentence_from(spot.latitude, at, status)
}

pub fn sentence_from(latitude: Str, at: Moment, status: Str = "A") -> Text {
  (date, clock) = (time.date(at), time.time_of_day(at))
  ddmmyy = (date.day * 10_000 + date.month * 100 + date.year % 100).zero_pad(6)
  hhmmss = (clock.hour * 10_000 + clock.minute * 100 + clock.second).zero_pad(6)
  with_checksum("GPRMC,{hhmmss},{status},{latitude},N,12218.000,W,0.0,0.0,{ddmmyy},,")
}

// Returns a sentence for each second of each stay.
pub fn track(stays: [(Spot, Int)], from: Int = 0) -> List<Text> {
  var lines = List<Text>()
  for (spot, seconds) in stays {
    for _ in 0..seconds { lines.push(sentence(spot, track_time(from + lines.size))) }
  }

  lines
}

// A track with one trip in it.
pub fn pier_to_far() -> List<Text> { track([(:pier, 12), (:sea, 12), (:far, 12)]) }

pub fn pier_to_far_events(ferry: Str = "Tacoma") -> List<Text> {
  ["{ferry} departure Pier 12", "{ferry} arrival Far 24"]
}

// A track between Pier and the sea. Each stay is eleven fixes, which is just enough to confirm it.
pub fn shuttle(round_trips: Size) -> List<Text> {
  track([(Spot.pier, 11), (Spot.sea, 11)].repeat(round_trips))
}

pub fn shuttle_events(count: Size) -> List<Text> {
  List.filled_by(count, i => {
    "Tacoma {if i % 2 == 0 { "departure" } else { "arrival" }} Pier {11 * (i + 1)}"
  })
}

// The office gives its cases by the clock, on days in January 2027.
fn clock_time(clock: Str, day: Int = 1) -> Moment {
  time.parse("2027-01-{day.zero_pad(2)}T{clock}Z") else panic("{clock} is no time of day")
}

// Returns a sentence for each second between those times, including both ends, or just the one.
pub fn fixes(spot: Spot, from: Str, to: Str? = none, day: Int = 1) -> List<Text> {
  (first, last) = (clock_time(from, day), clock_time(to else from, day))
  track([(spot, (last - first).seconds() + 1)], from: (first - track_time(0)).seconds())
}
