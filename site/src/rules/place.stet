// A place on the earth, which is taken to be a sphere.

const earth_radius = 6_371_000.0

// Both are in degrees.
pub data Place { longitude: F64, latitude: F64 }
  where -180.0 <= longitude <= 180.0 and -90.0 <= latitude <= 90.0

// This is none if there's no such place.
pub fn place_at(longitude: F64, latitude: F64) -> Place? {
  if not (-180.0 <= longitude <= 180.0 and -90.0 <= latitude <= 90.0) { return none }
  Place { longitude, latitude }
}

fn haversine(degrees: F64) -> F64 { (degrees.to_radians() / 2.0).sin().powi(2) }

// The great-circle distance, in meters.
pub fn Place.distance_to(self, other: Place) -> F64 {
  narrowing = @latitude.to_radians().cos() * other.latitude.to_radians().cos()
  half_chord_squared =
    haversine(other.latitude - @latitude) + narrowing * haversine(other.longitude - @longitude)

  // Rounding can take opposite sides of the earth a hair past 1, which has no arcsine.
  2.0 * earth_radius * min(half_chord_squared, 1.0).sqrt().asin()
}

// The place that's this share of the way to another, in proportion by latitude and longitude.
pub fn Place.toward(self, other: Place, share: F64) -> Place {
  Place {
    longitude: between(@longitude, other.longitude, share),
    latitude: between(@latitude, other.latitude, share),
  }
}

// Rounding mustn't take it past either end, which may be the pole or the 180th meridian.
fn between(first: F64, last: F64, share: F64) -> F64 {
  (first + (last - first) * share).clamp(min(first, last), max(first, last))
}

pub fn Place.rounded(self, decimals: Int) -> Place {
  Place { longitude: @longitude.round_to(decimals), latitude: @latitude.round_to(decimals) }
}

// As map editors write it, with the latitude first.
pub fn Place.text(self) -> Text {
  near = @rounded(5)
  "{near.latitude.to_fixed(5)}, {near.longitude.to_fixed(5)}"
}

// What share of the way from `first` to `last` is nearest to this place. The earth is taken to be
// flat around here, which is right for a line that passes close by.
pub fn Place.nearest_share(self, first: Place, last: Place) -> F64 {
  narrowing = @latitude.to_radians().cos()
  (step_east, step_north) =
    ((last.longitude - first.longitude) * narrowing, last.latitude - first.latitude)
  east = ((@longitude - first.longitude + 180.0).floor_mod(360.0) - 180.0) * narrowing
  north = @latitude - first.latitude
  step_squared = step_east * step_east + step_north * step_north
  if step_squared == 0.0 { return 0.0 }
  ((east * step_east + north * step_north) / step_squared).clamp(0.0, 1.0)
}
