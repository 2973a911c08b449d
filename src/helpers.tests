// Writes sentences as a receiver would.

pub fn with_checksum(body: Str) -> Text {
  var checksum: u8 = 0
  for byte in body.bytes { checksum ^= byte }
  "${body}*{checksum.hex(2).upper_ascii()}"
}
