// Reads NMEA 0183 sentences. Only RMC gives a fix:
//
//     $GPRMC,123519,A,4807.038,N,01131.000,E,022.4,084.4,230394,003.1,W*6A
//            time   | latitude   longitude   speed course date  variation
//                   status: A is valid, and V is void
//
// Later versions of the standard add a mode, and then a navigational status.
import time
import server/store
import ./geo { Latitude, Longitude, Position }

// Only `parse` makes a Fix, so nothing that it refuses can move a boat.
pub type Fix { pub readonly time: Moment, pub readonly position: Position }

pub Fix is store.Row  // A ferry's fix is saved while it's in doubt.

// Why a line gave no fix.
pub type Refusal = other_sentence | bad_checksum | void_fix | malformed

// `line` doesn't include its line ending.
pub fn parse(line: [u8]) -> Fix fails Refusal {
  // **Bad data.** A line gives a fix only if its checksum is right and its status is A.
  claim if succeeds { has_good_checksum(line) }
  claim if succeeds { line[1..line.size - 3].split(',').list()[2] == "A" }
  claim never panics

  // **Good data.** Every well-formed RMC sentence that its receiver trusts gives a fix, and no
  // other line does.
  claim succeeds == (is_sentence(line) and is_trusted_rmc(line) and has_readable_fields(line))

  // **Own time and place.** The fix has the sentence's date and time, to the millisecond, and its
  // position, to a billionth of a degree once the minutes are cut to six places.
  claim if succeeds {
    stated_date(field_at(line, 9)) is some(date)
      and result.time.micros()
        == date.start_of_day().micros() + stated_ms(field_at(line, 1)) * 1_000
  }

  claim if succeeds {
    is_near(result.position.latitude, field_at(line, 3), 2, is_negative: field_at(line, 4) == "S")
  }

  claim if succeeds {
    is_near(result.position.longitude, field_at(line, 5), 3, is_negative: field_at(line, 6) == "W")
  }

  fields = checked_body(line).split(',').list()
  if not is_rmc(fields[0]) { fail Refusal.other_sentence }
  if not (12 <= fields.size <= 14) { fail Refusal.malformed }

  // A receiver with no fix leaves the other fields empty, so this comes before reading them.
  if fields[2] != "A" or not is_trusted_mode(fields.get(12) else "") { fail Refusal.void_fix }

  date = parse_date(fields[9]) else fail Refusal.malformed
  time_of_day = parse_time(fields[1]) else fail Refusal.malformed
  latitude = parse_latitude(fields[3], fields[4]) else fail Refusal.malformed
  longitude = parse_longitude(fields[5], fields[6]) else fail Refusal.malformed
  Fix { time: date.at(time_of_day), position: Position { latitude, longitude } }
}

// Returns what lies between a sentence's first character and its `*hh`, if the checksum matches.
fn checked_body(line: [u8]) -> [u8] fails Refusal {
  claim succeeds == is_sentence(line)
  claim if succeeds { result == line[1..line.size - 3] }

  if line.first() is not some('$' | '!') { fail Refusal.malformed }
  star = line.size - 3
  if star < 1 or line[star] != '*' { fail Refusal.bad_checksum }

  body = line[1..star]
  var checksum: u8 = 0
  for at, byte in body {
    invariant checksum == xor_of(body[..at])

    checksum ^= byte
  }

  if line[star + 1..].parse_digits(16) != Int(checksum) { fail Refusal.bad_checksum }

  // `!` begins encapsulated data, such as AIS.
  if line[0] == '!' { fail Refusal.other_sentence }

  // When the pieces of two sentences run together, the checksum still matches once in 256 times.
  if body.any(byte => byte is '$' | '!' | '*') { fail Refusal.malformed }
  body
}

// Any talker counts, such as GP or GN. An address that begins with P is a maker's own, and Garmin's
// PGRMC isn't a position.
fn is_rmc(address: [u8]) -> Bool {
  address.size == 5 and address[0] != 'P' and address.ends_with("RMC")
}

// The other modes are estimated, manual, simulated and not valid. The standard says that their
// status has to be void, but some receivers send A.
fn is_trusted_mode(mode: [u8]) -> Bool { mode is [] | ['A' | 'D' | 'F' | 'P' | 'R'] }

// Reads ddmmyy. Satellite time began in 1980.
fn parse_date(field: [u8]) -> time.Date? {
  claim result == stated_date(field)

  if field.size != 6 { return none }
  digits = try field.parse_digits(10)
  year = digits % 100
  time.Date.of(year + if year < 80 { 2000 } else { 1900 }, digits / 100 % 100, digits / 10_000)
}

// Reads hhmmss, with any fraction of a second.
fn parse_time(field: [u8]) -> time.TimeOfDay? {
  claim (result is not none) == is_time(field)
  claim if result is some(read) { read.ms_since_midnight() == stated_ms(field) }

  (digits, ms) = try parse_decimal(field, whole_digits: 6, places: 3)
  second = try time.TimeOfDay.of(digits / 10_000, digits / 100 % 100, digits % 100)
  second.plus(Duration.from_ms(ms))
}

fn parse_latitude(angle: [u8], hemisphere: [u8]) -> Latitude? {
  claim (result is not none)
    == (is_angle(angle, 2, 90) and (hemisphere == "N" or hemisphere == "S"))
  claim if result is some(read) { is_near(read, angle, 2, is_negative: hemisphere == "S") }

  degrees = try parse_angle(angle, degree_digits: 2, max_degrees: 90)
  match hemisphere {
    ['N'] => Latitude.of(degrees)
    ['S'] => Latitude.of(-degrees)
    else => none
  }
}

fn parse_longitude(angle: [u8], hemisphere: [u8]) -> Longitude? {
  claim (result is not none)
    == (is_angle(angle, 3, 180) and (hemisphere == "E" or hemisphere == "W"))
  claim if result is some(read) { is_near(read, angle, 3, is_negative: hemisphere == "W") }

  degrees = try parse_angle(angle, degree_digits: 3, max_degrees: 180)
  match hemisphere {
    ['E'] => Longitude.of(degrees)
    ['W'] => Longitude.of(-degrees)
    else => none
  }
}

// Reads degrees and minutes that are written together, as in 4807.038 for 48° 7.038'.
fn parse_angle(field: [u8], degree_digits: u8, max_degrees: u8) -> F64? {
  proved require (degree_digits, max_degrees) is (2, 90) | (3, 180)
  claim (result is not none) == is_angle(field, degree_digits, max_degrees)
  claim if result is some(read) { is_near(read, field, degree_digits, is_negative: false) }
  claim if result is some(read) { 0.0 <= read <= F64(max_degrees) }

  (digits, millionths) = try parse_decimal(field, whole_digits: Int(degree_digits) + 2, places: 6)
  angle = (digits / 100 * 60 + digits % 100) * 1_000_000 + millionths
  if digits % 100 >= 60 or angle > Int(max_degrees) * 60_000_000 { return none }
  F64(angle) / 6e7
}

// Returns a number's whole part, and the first `places` digits after its point as an integer.
fn parse_decimal(field: [u8], whole_digits: Int, places: Size) -> (Int, Int)? {
  proved require 1 <= whole_digits <= 6 and 1 <= places <= 6
  claim (result is not none) == is_decimal(field, whole_digits)
  claim if result is some((whole, _)) { whole == number_at(field, 0, whole_digits) }
  claim if result is some((_, fraction)) { fraction == number_at(field, whole_digits + 1, places) }

  (whole, after_point) = field.cut('.')
  fraction = after_point else []
  if whole.size != whole_digits or not fraction.all(byte => byte.is_digit()) { return none }

  var kept = copy fraction.first_items(places)
  kept.grow_to(places, '0')
  (try whole.parse_digits(10), try kept.parse_digits(10))
}

// ## Terms for the claims

spec fn xor_of(bytes: [u8]) -> u8 {
  last = bytes.last() else return 0
  xor_of(bytes[..bytes.size - 1]) ^ last
}

// The line is `$…*hh`, where hh is the exclusive or of the bytes in between.
spec fn has_good_checksum(line: [u8]) -> Bool {
  star = line.size - 3
  star >= 1
    and line[0] == '$'
    and line[star] == '*'
    and line[star + 1..].parse_digits(16) == Int(xor_of(line[1..star]))
}

// The line is one whole sentence, and not the pieces of two.
spec fn is_sentence(line: [u8]) -> Bool {
  has_good_checksum(line)
    and every byte in line[1..line.size - 3] { byte != '$' and byte != '!' and byte != '*' }
}

spec fn fields_of(line: [u8]) -> List<List<u8>> {
  if line.size < 4 { [] } else { line[1..line.size - 3].parts(',') }
}

spec fn field_at(line: [u8], index: Int) -> [u8] { fields_of(line).get(index) else [] }

// The status is A, and any mode is autonomous, differential, float RTK, precise or RTK.
spec fn is_trusted_rmc(line: [u8]) -> Bool {
  (address, mode) = (field_at(line, 0), field_at(line, 12))
  address.size == 5
    and address[0] != 'P'
    and address[2..] == "RMC"
    and field_at(line, 2) == "A"
    and (mode == "" or mode == "A" or mode == "D" or mode == "F" or mode == "P" or mode == "R")
}

spec fn has_readable_fields(line: [u8]) -> Bool {
  12 <= fields_of(line).size <= 14
    and is_time(field_at(line, 1))
    and is_angle(field_at(line, 3), 2, 90)
    and (field_at(line, 4) == "N" or field_at(line, 4) == "S")
    and is_angle(field_at(line, 5), 3, 180)
    and (field_at(line, 6) == "E" or field_at(line, 6) == "W")
    and stated_date(field_at(line, 9)) is not none
}

// The number that `count` digits spell from `at` on, with zeros for any past the field's end.
spec fn number_at(field: [u8], at: Int, count: Int) -> Int {
  decreases count

  if count <= 0 { return 0 }
  number_at(field, at, count - 1) * 10 + digit_of(field.get(at + count - 1) else '0')
}

// It's `whole_digits` digits, and then maybe a point and any number of digits.
spec fn is_decimal(field: [u8], whole_digits: Int) -> Bool {
  field.size >= whole_digits and every at, byte in field {
    if at == whole_digits { byte == '.' } else { '0' <= byte <= '9' }
  }
}

spec fn stated_date(field: [u8]) -> time.Date? {
  if field.size != 6 or not is_decimal(field, 6) { return none }
  (day, month, year) = (number_at(field, 0, 2), number_at(field, 2, 2), number_at(field, 4, 2))
  time.Date.of(if year >= 80 { 1900 + year } else { 2000 + year }, month, day)
}

spec fn is_time(field: [u8]) -> Bool {
  is_decimal(field, 6)
    and number_at(field, 0, 2) < 24
    and number_at(field, 2, 2) < 60
    and number_at(field, 4, 2) < 60
}

// The milliseconds since midnight.
spec fn stated_ms(field: [u8]) -> Int {
  number_at(field, 0, 2) * 3_600_000
    + number_at(field, 2, 2) * 60_000
    + number_at(field, 4, 2) * 1_000
    + number_at(field, 7, 3)
}

// The angle in millionths of a minute.
spec fn stated_angle(field: [u8], degree_digits: Int) -> Int {
  number_at(field, 0, degree_digits) * 60_000_000
    + number_at(field, degree_digits, 2) * 1_000_000
    + number_at(field, degree_digits + 3, 6)
}

spec fn is_angle(field: [u8], degree_digits: Int, max_degrees: Int) -> Bool {
  is_decimal(field, degree_digits + 2)
    and number_at(field, degree_digits, 2) < 60
    and stated_angle(field, degree_digits) <= max_degrees * 60_000_000
}

spec fn is_near(degrees: F64, field: [u8], degree_digits: Int, is_negative: Bool) -> Bool {
  angle = stated_angle(field, degree_digits)
  0 <= angle <= 60_000_000_000
    and ((if is_negative { -degrees } else { degrees }) - F64(angle) / 6e7).abs() <= 1e-9
}
