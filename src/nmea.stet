// Reads NMEA 0183 sentences. Only RMC gives a fix:
//
//     $GPRMC,123519,A,4807.038,N,01131.000,E,022.4,084.4,230394,003.1,W*6A
//            time   | latitude   longitude   speed course date  variation
//                   status: A is valid, and V is void
//
// Later versions of the standard add a mode, and then a navigational status.
import time
import ./geo { Latitude, Longitude, Position }

// Only `parse` makes a Fix, so nothing that it refuses can move a boat.
pub type Fix { pub readonly time: Moment, pub readonly position: Position }

// Why a line gave no fix.
pub type Refusal = other_sentence | bad_checksum | void_fix | malformed

spec fn xor_of(bytes: [u8]) -> u8 {
  last = bytes.last() else return 0
  xor_of(bytes[..bytes.size - 1]) ^ last
}

// The line is `$…*hh`, where hh is the exclusive or of the bytes in between.
spec fn has_good_checksum(line: [u8]) -> Bool {
  star = line.size - 3
  star >= 1
    and line[0] == '$'
    and line[star] == '*'
    and line[star + 1..].parse_digits(16) == Int(xor_of(line[1..star]))
}

// `line` doesn't include its line ending.
pub fn parse(line: [u8]) -> Fix fails Refusal {
  // **Bad data.** A line gives a fix only if its checksum is right and its status is A.
  claim if succeeds { has_good_checksum(line) }
  claim if succeeds { line[1..line.size - 3].split(',').list()[2] == "A" }
  claim never panics

  fields = checked_body(line).split(',').list()
  if not is_rmc(fields[0]) { fail Refusal.other_sentence }
  if not (12 <= fields.size <= 14) { fail Refusal.malformed }

  // A receiver with no fix leaves the other fields empty, so this comes before reading them.
  if fields[2] != "A" or not is_trusted_mode(fields.get(12) else "") { fail Refusal.void_fix }

  date = parse_date(fields[9]) else fail Refusal.malformed
  time_of_day = parse_time(fields[1]) else fail Refusal.malformed
  latitude = parse_latitude(fields[3], fields[4]) else fail Refusal.malformed
  longitude = parse_longitude(fields[5], fields[6]) else fail Refusal.malformed
  Fix { time: date.at(time_of_day), position: Position { latitude, longitude } }
}

// Returns what lies between a sentence's first character and its `*hh`, if the checksum matches.
fn checked_body(line: [u8]) -> [u8] fails Refusal {
  claim if succeeds { has_good_checksum(line) and result == line[1..line.size - 3] }

  if line.first() is not some('$' | '!') { fail Refusal.malformed }
  star = line.size - 3
  if star < 1 or line[star] != '*' { fail Refusal.bad_checksum }

  body = line[1..star]
  var checksum: u8 = 0
  for at, byte in body {
    invariant checksum == xor_of(body[..at])

    checksum ^= byte
  }

  if line[star + 1..].parse_digits(16) != Int(checksum) { fail Refusal.bad_checksum }

  // `!` begins encapsulated data, such as AIS.
  if line[0] == '!' { fail Refusal.other_sentence }

  // When the pieces of two sentences run together, the checksum still matches once in 256 times.
  if body.any(byte => byte is '$' | '!' | '*') { fail Refusal.malformed }
  body
}

// Any talker counts, such as GP or GN. An address that begins with P is a maker's own, and Garmin's
// PGRMC isn't a position.
fn is_rmc(address: [u8]) -> Bool {
  address.size == 5 and address[0] != 'P' and address.ends_with("RMC")
}

// The other modes are estimated, manual, simulated and not valid. The standard says that their
// status has to be void, but some receivers send A.
fn is_trusted_mode(mode: [u8]) -> Bool { mode is [] | ['A' | 'D' | 'F' | 'P' | 'R'] }

// Reads ddmmyy. Satellite time began in 1980.
fn parse_date(field: [u8]) -> time.Date? {
  if field.size != 6 { return none }
  digits = try field.parse_digits(10)
  year = digits % 100
  time.Date.of(year + if year < 80 { 2000 } else { 1900 }, digits / 100 % 100, digits / 10_000)
}

// Reads hhmmss, with any fraction of a second.
fn parse_time(field: [u8]) -> time.TimeOfDay? {
  (digits, ms) = try parse_decimal(field, whole_digits: 6, places: 3)
  second = try time.TimeOfDay.of(digits / 10_000, digits / 100 % 100, digits % 100)
  second.plus(Duration.from_ms(ms))
}

fn parse_latitude(angle: [u8], hemisphere: [u8]) -> Latitude? {
  degrees = try parse_angle(angle, degree_digits: 2)
  match hemisphere {
    ['N'] => Latitude.of(degrees)
    ['S'] => Latitude.of(-degrees)
    else => none
  }
}

fn parse_longitude(angle: [u8], hemisphere: [u8]) -> Longitude? {
  degrees = try parse_angle(angle, degree_digits: 3)
  match hemisphere {
    ['E'] => Longitude.of(degrees)
    ['W'] => Longitude.of(-degrees)
    else => none
  }
}

// Reads degrees and minutes that are written together, as in 4807.038 for 48° 7.038'.
fn parse_angle(field: [u8], degree_digits: u8) -> F64? {
  (digits, millionths) = try parse_decimal(field, whole_digits: Int(degree_digits) + 2, places: 6)
  if digits % 100 >= 60 { return none }
  F64(digits / 100) + (F64(digits % 100) + F64(millionths) / 1e6) / 60.0
}

// Returns a number's whole part, and the first `places` digits after its point as an integer.
fn parse_decimal(field: [u8], whole_digits: Int, places: Size) -> (Int, Int)? {
  (whole, after_point) = field.cut('.')
  fraction = after_point else []
  if whole.size != whole_digits or not fraction.all(byte => byte.is_digit()) { return none }

  var kept = copy fraction.first_items(places)
  kept.grow_to(places, '0')
  (try whole.parse_digits(10), try kept.parse_digits(10))
}
