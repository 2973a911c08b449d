// Positions on the Earth, in degrees.

pub type Latitude = F64 where -90.0 <= it <= 90.0     // North is positive.
pub type Longitude = F64 where -180.0 <= it <= 180.0  // East is positive.

pub data Position { latitude: Latitude, longitude: Longitude }

const earth_radius_meters = 6_371_008.8

// The great-circle distance, by the haversine formula. Taking the Earth for a sphere is off by
// about 0.5% at most.
pub fn meters_between(a: Position, b: Position) -> F64 {
  north = ((b.latitude - a.latitude).to_radians() / 2.0).sin()
  east = ((b.longitude - a.longitude).to_radians() / 2.0).sin()
  narrowing = a.latitude.to_radians().cos() * b.latitude.to_radians().cos()

  // Rounding can take this just over 1 for opposite points.
  haversine = min(north * north + narrowing * east * east, 1.0)
  2.0 * earth_radius_meters * haversine.sqrt().asin()
}
