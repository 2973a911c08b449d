import ./helpers { with_checksum }

const example = "$GPRMC,123519,A,4807.038,N,01131.000,E,022.4,084.4,230394,003.1,W*6A"

fn read(line: Str) -> Text {
  fix = parse(line) catch refusal { return refusal.name }
  Position { latitude, longitude } = fix.position
  "{time.format(fix.time)} {latitude.to_fixed(6)} {longitude.to_fixed(6)}"
}

// Reads the example with one field changed, and a checksum to match.
fn read_with(index: Size, field: Str) -> Text {
  var fields = example[1..example.size - 3].split(',').list()
  if index == fields.size { fields.push(field) } else { fields[index] = field }
  read(with_checksum(fields.join(",")))
}

fn expect_malformed(index: Size, fields: [Str]) {
  for field in fields { expect read_with(index, field) == "malformed" }
}

test "published sentences are read" {
  expect read(example) == "1994-03-23T12:35:19.000Z 48.117300 11.516667"
  expect read(example.replace("6A", "6a")) == read(example)
  expect read("$GPRMC,081836,A,3751.65,S,14507.36,E,000.0,360.0,130998,011.3,E*62")
    == "1998-09-13T08:18:36.000Z -37.860833 145.122667"
  expect read("$GNRMC,001031.00,A,4404.13993,N,12118.86023,W,0.146,,100117,,,A*7B")
    == "2017-01-10T00:10:31.000Z 44.068999 -121.314337"
}

test "a navigational status is ignored, since many receivers always send V" {
  expect read(with_checksum("GNRMC,123519,A,4807.038,N,01131.000,E,,,230394,,,D,V"))
    == read(example)
}

test "changing any one byte of a sentence spoils it" {
  for at in 0..example.size {
    for byte in 0..256 {
      var line = copy example.bytes
      line[at] = u8(byte)
      if line != example.bytes and not line.ends_with("6a") { expect parse(line) fails _ }
    }
  }
}

test "no piece of a sentence is a fix" {
  for at in 1..example.size {
    expect read(example[..at]) == "bad_checksum"
    expect read(example[at..]) == "malformed"
  }
}

test "a checksum has to be two hex digits at the end" {
  for ending in ["*6B", "*06A", "*6A ", "*+6", "*6A*6A"] {
    expect read(example.replace("*6A", ending)) == "bad_checksum"
  }
}

test "a fix that the receiver doesn't trust is void" {
  expect read("$GPRMC,,V,,,,,,,,,,N*53") == "void_fix"
  expect read_with(2, each("V", "", "a", "AA")) == "void_fix"
  for mode in ["N", "E", "M", "S"] { expect read_with(12, mode) == "void_fix" }
  for mode in ["", "A", "D", "F", "P", "R"] { expect read_with(12, mode) == read(example) }
}

test "other types of sentence are skipped" {
  expect read("$GPGGA,123519,4807.038,N,01131.000,E,1,08,0.9,545.4,M,46.9,M,,*47")
    == "other_sentence"
  expect read("!AIVDM,1,1,,B,177KQJ5000G?tO`K>RA1wUbN0TKH,0*5C") == "other_sentence"
  expect read_with(0, each("PGRMC", "GPRMB", "RMC", "")) == "other_sentence"
}

test "a field that's out of range or misshapen spoils the sentence" {
  expect_malformed(1, ["", "12351", "240000", "126000", "235960", "123519.5x"])
  expect_malformed(3, ["", "807.038", "4860.000", "9000.001", "-807.038", "4807.0.8"])
  expect_malformed(4, ["", "E", "n", "NN", "N,,,"])
  expect_malformed(5, ["", "1131.000", "01160.000", "18000.001", "1e100.000", "01131.-00"])
  expect_malformed(6, ["", "N", "e", "W "])
  expect_malformed(7, ["02$GPRMC", "0*6A"])
  expect_malformed(9, ["", "23031994", "290223", "001294", "011394", "+30394"])
  expect read(with_checksum("GPRMC,123519,A,4807.038,N,01131.000,E,,,230394")) == "malformed"
}

test "fields are read to the ends of their ranges" {
  expect read_with(1, "235959.9999").starts_with("1994-03-23T23:59:59.999Z")
  expect read_with(1, "000000.5").starts_with("1994-03-23T00:00:00.500Z")
  expect read_with(3, "9000").contains(" 90.000000 ")
  expect read_with(3, "4807.03800000000000000000000001") == read(example)
  expect read_with(5, "18000.000").ends_with(" 180.000000")
  expect read_with(9, "290224").starts_with("2024-02-29")
  expect read_with(9, "311279").starts_with("2079-12-31")
  expect read_with(9, "060180").starts_with("1980-01-06")
}

type FieldIndex = Int where 0 <= it <= 12

test "no field makes the reader panic" (index: FieldIndex, field: Text) {
  _ = read_with(index, field)
}
