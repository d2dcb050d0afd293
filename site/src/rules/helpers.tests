import json
import ./answers { Answer }
import ./her_labels { Property }
import ./line { Line }
import ./place { Place }
import ./survey { Mark, Survey }

pub fn mark(from: Size, to: Size, answer: Answer) -> Mark { Mark { from, to, value: answer } }

pub fn survey_of(length: Size, marks: [Mark]) -> Survey {
  var built = Survey(length)
  for next in marks { built.add(next) }
  built
}

// Generated marks go on a short road, so that they often touch, overlap and run off its end.
pub const short_road = 20
pub type Point = Int where 0 <= it <= 24
pub data Stroke { from: Point, to: Point, answer: Answer }

pub fn drawn_survey(strokes: [Stroke]) -> Survey {
  survey_of(short_road, strokes.map(stroke => mark(stroke.from, stroke.to, stroke.answer)))
}

// Points are written as in GeoJSON, with the longitude first.
pub type Pair = (F64, F64)

pub fn pairs(places: [Place]) -> List<Pair> {
  places.map(place => (place.longitude, place.latitude))
}

pub fn line_of(points: [Pair]) -> Line {
  Line(points.map(((longitude, latitude)) => Place { longitude, latitude }))
}

// Line A runs 500.09 m east and then north, 800.31 m in all.
pub const line_a_points = "[[30.06,-1.95],[30.0645,-1.95],[30.0645,-1.9473]]"

pub fn line_a() -> Line { line_of(json.decode<List<Pair>>(line_a_points)) }

// Along the equator. It's written out, so that a slip in the page's radius would show.
pub const meters_per_degree = 111_194.926_644_558_74

pub fn equator(count: Size) -> List<Pair> {
  List.filled_by(count, i => ((30.0 + F64(i) * 0.00008).round_to(5), 0.0))
}

pub fn line_string(coordinates: Str) -> Text {
  `{"type":"LineString","coordinates":` + coordinates + "}"
}

// They're written as "a=1 b", where b has a value that isn't text.
pub fn properties(written: Str) -> List<Property> {
  written.words().list().map(word => {
    (key, value) = word.cut('=')
    Property { key, value: value.map(it => Text(it)) }
  })
}

pub fn feature_of(properties: Str, geometry: Str) -> Text {
  `{"type":"Feature","properties":` + properties + `,"geometry":` + geometry + "}"
}

pub fn features_of(features: [Text]) -> Text {
  `{"type":"FeatureCollection","features":[` + features.join(",") + "]}"
}
