// Positions on the Earth, in degrees.

pub type Latitude = F64 where -90.0 <= it <= 90.0     // North is positive.
pub type Longitude = F64 where -180.0 <= it <= 180.0  // East is positive.

pub data Position { latitude: Latitude, longitude: Longitude }
