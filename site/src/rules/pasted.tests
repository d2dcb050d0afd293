import ./helpers { Pair, line_a, line_of, meters_per_degree }
import ./place { Place }

fn on_line_a(text: Str) -> Pasted { meaning_of(text, line_a()) }

test on_line_a {
  "-1.9501, 30.0618"   => :meter(200)
  " -1.9491,30.0646\n" => :meter(600)
  "-1.95, 30.0597"     => :meter(0)
  "-1.9471, 30.0645"   => :meter(800)
  "-1.9502, 30.0647"   => :meter(500)
  "-1.950449, 30.0618" => :meter(200)
  "-1.950451, 30.0618" => :too_far
  "-1.951, 30.0618"    => :too_far
  "30.0618, -1.9501"   => :too_far
  "91, 30"             => :too_far
  "1,200"              => :not_a_place
  "200"                => :not_a_place
  "-1.95, 30.06, 1400" => :not_a_place
  "NaN, NaN"           => :not_a_place
  ""                   => :not_a_place
}

fn meter_on(points: List<Pair>, text: Str) -> Pasted { meaning_of(text, line_of(points)) }

test meter_on {
  // A loop ends where it began, and a U has two sides that are as near.
  [(0.0, 0.0), (0.001, 0.0), (0.001, 0.001), (0.0, 0.0)], "0, 0"                     => :meter(0)
  [(30.0, 0.0), (30.0, 0.001), (30.0004, 0.001), (30.0004, 0.0)], "0.0002, 30.0002"  => :meter(22)
  [(30.0, 0.0), (30.0, 0.001), (30.0004, 0.001), (30.0004, 0.0)], "0.0002, 30.00021" => :meter(245)
  // Here a degree east is half as long as one north.
  [(10.0, 60.0), (10.002, 60.001)], "60.0002, 10.0012"                               => :meter(63)
  [(0.0, 0.0), (0.0, 0.0), (0.001, 0.0)], "0, -0.0001"                               => :meter(0)
  [(179.999, 0.0), (180.0, 0.0)], "0, -179.9999"                                     => :meter(111)
}

test "a place that's halfway between two meters gets the earlier" {
  earlier = each(0..20)
  longitude = (F64(earlier) + 0.5) / meters_per_degree
  (meter, _) = line_of([(0.0, 0.0), (0.001, 0.0)]).nearest_to(Place { longitude, latitude: 0.0 })
  expect meter == earlier
}

type Offset = Int where -300 <= it <= 300
type Latitude = Int where -80 <= it <= 80

test "on a line that goes out and back, a place gets a meter on the way out that's nearest to it" (
  latitude: Latitude,
  east: Offset,
  north: Offset,
  beside: (Offset, Offset),
) {
  start = (30.0, F64(latitude))
  turn = (30.004 + F64(east) * 0.000_01, F64(latitude) + F64(north) * 0.000_001)
  place = place_at(30.001 + F64(beside.0) * 0.000_001, F64(latitude) + F64(beside.1) * 0.000_001)
    else panic("it's far from the poles")
  out = line_of([start, turn])
  (meter, gap) = line_of([start, turn, start]).nearest_to(place)
  expect meter <= out.length

  // A walk along the line, a meter at a time.
  gaps = List.filled_by(out.length, at => place.distance_to(out.middle_of(at, at + 1)))
  least = gaps.min() else panic("a line is at least 1 m long")
  expect least - 1.0 <= gap <= least + 0.001
  expect gaps.find(least) is some(at) and at <= meter <= at + 1
}
