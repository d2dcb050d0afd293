// Where a place goes in the drawing of her line, in the drawing's own units.
import ../rules/place { Place }

pub const width = 260.0
pub const height = 300.0

// This leaves room for the words around the line.
const margin = 34.0

// The two scales are in units to a degree.
pub type Frame { middle: Place, across: F64, up: F64 }

// Fits these places, with north up and a meter the same size each way.
pub fn Frame.new(places: [Place]) -> Frame {
  var southwest = copy places[0], northeast = copy places[0]
  for place in places {
    southwest.longitude = min(southwest.longitude, place.longitude)
    southwest.latitude = min(southwest.latitude, place.latitude)
    northeast.longitude = max(northeast.longitude, place.longitude)
    northeast.latitude = max(northeast.latitude, place.latitude)
  }

  middle = southwest.toward(northeast, 0.5)
  narrowing = middle.latitude.to_radians().cos()
  degrees_to_a_unit = max(
    (northeast.longitude - southwest.longitude) * narrowing / (width - 2.0 * margin),
    (northeast.latitude - southwest.latitude) / (height - 2.0 * margin),
  )

  Frame { middle, across: narrowing / degrees_to_a_unit, up: 1.0 / degrees_to_a_unit }
}

pub fn Frame.spot(self, place: Place) -> (F64, F64) {
  (
    width / 2.0 + (place.longitude - @middle.longitude) * @across,
    height / 2.0 - (place.latitude - @middle.latitude) * @up,
  )
}
