// The file that she gets back: its name and its contents.
import json { Json }
import unicode
import ./labeling { Labels }
import ./pieces { Piece }
import ./road { Road }

const file_ending = ", labeled.geojson"

// A disk takes 255 bytes for a name, and the browser silently drops a file whose name is too long.
// This leaves room for the ".crdownload" that it adds while it saves one, and for up to " (100)" if
// she already has one of that name.
const longest_file_name = 238

// A long name is cut before a letter that doesn't fit with its accents, unless that leaves none.
pub fn file_name(road: Road) -> Text {
  claim result.size <= longest_file_name and result.ends_with(file_ending)

  title = road.title()
  room = longest_file_name - file_ending.size
  whole = unicode.grapheme_start(title, room)
  "{title.first_bytes(if whole > 0 { whole } else { room })}{file_ending}"
}

internal data LineString is Json { type: Text = "LineString", coordinates: List<(F64, F64)> }
internal data Feature is Json { type: Text = "Feature", properties: Labels, geometry: LineString }

internal data FeatureCollection is Json {
  type: Text = "FeatureCollection",
  features: List<Feature>,
}

pub fn geojson(pieces: [Piece]) -> Text {
  features = pieces.map(piece => Feature {
    properties: piece.stretch.value.labels,
    geometry: LineString {
      coordinates: piece.points.map(point => (point.place.longitude, point.place.latitude)),
    },
  })

  json.encode(FeatureCollection { features })
}
