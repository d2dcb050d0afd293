// Her line, split into a piece for each stretch, and the file that she gets back.
import json { Json }
import ./guide { Stretch }
import ./line { Line, Point }
import ./survey { Survey }

pub data Piece { stretch: Stretch, points: List<Point> }

pub fn split(traced: Line, survey: Survey) -> List<Piece> {
  require traced.length == survey.length()

  var pieces = List<Piece>()
  for stretch in guide.stretches(survey).all {
    pieces.push(Piece { stretch, points: traced.part(stretch.from, stretch.to) })
  }

  pieces
}

data LineString is Json { type: Text = "LineString", coordinates: List<(F64, F64)> }
data Feature is Json { type: Text = "Feature", properties: Map<Text, Text>, geometry: LineString }
data FeatureCollection is Json { type: Text = "FeatureCollection", features: List<Feature> }

pub fn geojson(pieces: [Piece]) -> Text {
  features = pieces.map(piece => Feature {
    properties: Map.of(piece.stretch.value, label => (Text(label.key), Text(label.value))),
    geometry: LineString {
      coordinates: piece.points.map(point => (point.place.longitude, point.place.latitude)),
    },
  })

  json.encode(FeatureCollection { features })
}
