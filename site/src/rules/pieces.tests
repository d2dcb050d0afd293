import json
import ./download { FeatureCollection, geojson }
import ./helpers {
  Pair, Stroke, drawn_survey, line_of, mark, meters_per_degree, pairs, properties, survey_of,
}
import ./line_file
import ./place { Place }

// Points that are these meters east of 0, 0. The numbers have too many decimals to be split points.
fn along_equator(distances: [F64]) -> List<Pair> {
  distances.map(distance => (distance / meters_per_degree, 0.0))
}

// Each piece as its points' distances, with a + for one that was added.
fn split_at(distances: List<F64>, cuts: List<Int>) -> Text {
  traced = line_of(along_equator(distances))
  marks = List.filled_by(cuts.size, i => {
    mark(cuts[i], traced.length, :way(if i % 2 == 0 { :path } else { :track }))
  })

  split(traced, survey_of(traced.length, marks), HerLabels.empty())
    .map(
      piece => piece.points
        .map(point => {
          distance = (point.place.longitude * meters_per_degree).to_fixed(1)
          if point.is_added { "+{distance}" } else { distance }
        })
        .join(" ")
    )
    .join(" | ")
}

test split_at {
  [0.0, 0.2, 0.6], []                   => "0.0 0.2 0.6"
  [0.0, 10.0], [4, 5]                   => "0.0 +4.0 | +4.0 +5.0 | +5.0 10.0"
  [0.0, 4.4, 4.6, 5.0, 5.4, 10.0], [5]  => "0.0 4.4 4.6 | 4.6 5.0 5.4 10.0"
  [0.0, 4.4, 5.6, 10.0], [5]            => "0.0 4.4 +5.0 | +5.0 5.6 10.0"
  [0.0, 0.0, 5.0, 5.0, 10.0, 10.0], [5] => "0.0 0.0 5.0 | 5.0 5.0 10.0 10.0"
  [0.0, 0.4, 9.6, 9.9, 10.4], [1, 9]    => "0.0 0.4 +1.0 | +1.0 +9.0 | +9.0 9.6 9.9 10.4"
  [0.0, 5.0, 0.0], [3, 7]               => "0.0 +3.0 | +3.0 5.0 +3.0 | +3.0 0.0"
}

// A step is about 9 cm of latitude, so that points often repeat or round to the same meter.
type Step = Int where -12 <= it <= 12

fn wandering(steps: [(Step, Step)]) -> Line {
  var points: List<Pair> = [(-0.000_01, 50.0)]
  for (east, north) in steps {
    (longitude, latitude) = points[points.size - 1]
    points.push((longitude + F64(east) * 0.000_000_81, latitude + F64(north) * 0.000_000_81))
  }

  points.push((0.000_2, 50.0))
  line_of(points)
}

// A split is at the first of her points whose distance rounds to its meter, or else at a point
// that's added in proportion. For an added one, this also gives how many of hers come before it.
// It's a plain walk that shares no code with line.stet, so that one slip can't change both.
fn split_point(points: [Place], meter: Int) -> (Pair, Int?) {
  var distances: List<F64> = [0.0]
  for i in 1..points.size {
    distances.push(distances[i - 1] + points[i - 1].distance_to(points[i]))
  }

  if distances.find_where(it => it.round() == F64(meter)) is some(at) {
    return (pairs(points)[at], none)
  }

  i = distances.count(it => it < F64(meter))
  share = (F64(meter) - distances[i - 1]) / (distances[i] - distances[i - 1])
  (a, b) = (points[i - 1], points[i])
  longitude = a.longitude * (1.0 - share) + b.longitude * share
  latitude = a.latitude * (1.0 - share) + b.latitude * share
  ((longitude.round_to(7), latitude.round_to(7)), i)
}

test "the file has each stretch's labels and splits, and opens as her line with just those added" (
  steps: List<(Step, Step)>,
  strokes: List<Stroke>,
) {
  traced = wandering(steps)
  var survey = drawn_survey(strokes)
  survey.resize(traced.length)
  hers = HerLabels([properties("name=Kibeho surface=paved highway=track lanes=2")])
  file = geojson(split(traced, survey, hers))
  features = json.decode_strict<FeatureCollection>(file).features
  listed = stretches.of(survey, hers)
  expect features.size == listed.size

  var expected = pairs(traced.points)
  for i, feature in reverse features {
    expect feature.properties.map((key, value) => "{key}={value}") == listed[i].value.texts()
    expect feature.geometry.coordinates.size >= 2
    (start, added_at) = split_point(traced.points, listed[i].from)
    expect feature.geometry.coordinates[0] == start
    if added_at is some(at) { expected.insert(at, start) }
  }

  expect pairs(line_file.line_in(file).line.points) == expected
}
