// The line that she traced, and how far along it each of her points is.
import json { Json }
import ./distances { Length }
import ./place { Place, place_at }

const most_points = 10_000

pub table Refusal  | reason: Str {
  unreadable       | "It can’t be read as GeoJSON or GPX."
  no_line          | "It has no line in it."
  separate_lines   | "It has separate lines. Each has to begin exactly where the one before ends."
  impossible_place | "It has an impossible coordinate. Latitudes go to 90, and longitudes to 180."
  too_many_points  | "Its line has over 10,000 points."
  crosses_meridian | "Its line steps across the 180th meridian."
  too_short        | "Its line is under 1 m long."
  too_long         | "Its line is over 100,000 m long."
}

// `distances` has the meters from the start to each point, and `meters` has them rounded.
pub type Line {
  pub readonly points: List<Place>,
  distances: List<F64>,
  meters: List<Int>,
  pub readonly length: Length,
}
  claim 2 <= @points.size <= most_points and @distances.size == @meters.size == @points.size
  claim @meters[0] == 0 and @meters[@points.size - 1] == @length

// Only the points are saved. They're checked and measured again as they're read.
pub Line is StandIn {
  fn stand_in(self) -> List<(F64, F64)> { @points.map(point => (point.longitude, point.latitude)) }

  fn from_stand_in(take pairs: List<(F64, F64)>) -> Line? {
    var points = List<Place>()
    for (longitude, latitude) in pairs { points.push(try place_at(longitude, latitude)) }
    some(Line(points)) catch _ { none }
  }
}

pub Line is Json

fn whole_meters(distance: F64) -> Int { distance.round().to_int() else panic("it's finite") }

pub fn Line.new(take points: List<Place>) -> Line fails Refusal {
  claim if succeeds { identical(result.points, old points) }

  if points.size < 2 { fail Refusal.no_line }
  if points.size > most_points { fail Refusal.too_many_points }
  var distances: List<F64> = [0.0]
  for i in 1..points.size {
    (before, point) = (points[i - 1], points[i])
    if (point.longitude - before.longitude).abs() > 180.0 { fail Refusal.crosses_meridian }
    distances.push(distances[i - 1] + before.distance_to(point))
  }

  meters = distances.map(whole_meters)
  total = meters[meters.size - 1]
  length = Length.of(total) else fail if total < 1 { Refusal.too_short } else { Refusal.too_long }
  Line { points, distances, meters, length }
}

// Lines that each begin exactly where the one before ends are one, with each shared point once.
pub fn joined(parts: [List<Place>]) -> Line fails Refusal {
  var points = List<Place>()
  for part in parts {
    first = part.first() else continue
    if points.is_empty() { points.push(first) }
    if first != points[points.size - 1] { fail Refusal.separate_lines }
    points.extend(part[1..])
  }

  Line(points)
}

// The place at a distance that's between her point `next` and the one before it.
fn Line.place_before(self, next: Size, distance: F64) -> Place {
  share = (distance - @distances[next - 1]) / (@distances[next] - @distances[next - 1])
  @points[next - 1].toward(@points[next], share)
}

// The place that's halfway along a part of the line.
pub fn Line.middle_of(self, from: Size, to: Size) -> Place {
  require from < to <= @length

  middle = F64(from + to) / 2.0
  next = @distances.find_where(distance => distance >= middle)
    else panic("the line is at most half a meter short of its length")
  @place_before(next, middle)
}

// Distances that are this many meters apart differ only by rounding, and count as a tie.
const hair = 0.000_001

// The whole meter at which the line comes nearest to a place, and how near that is. A tie goes to
// the earliest.
pub fn Line.nearest_to(self, place: Place) -> (Size, F64) {
  var along = 0.0, least_gap = F64.infinity()
  for i in 1..@points.size {
    share = place.nearest_share(@points[i - 1], @points[i])
    gap = place.distance_to(@points[i - 1].toward(@points[i], share))
    if gap < least_gap - hair {
      along = @distances[i - 1] + (@distances[i] - @distances[i - 1]) * share
      least_gap = gap
    }
  }

  (whole_meters(along - hair), least_gap)
}

// One of her points, or else one that was added for a split.
pub data Point { place: Place, is_added: Bool = false }

// A point at which a part begins or ends, and how many of hers come before it.
data Cut { point: Point, before: Size }

// How many of her points the line has come to, counting the cut's own.
fn Cut.reached(self) -> Size {
  if @point.is_added { @before } else { @before + 1 }
}

fn Line.cut_at(self, meter: Size) -> Cut {
  // Several of her last points may round to the length, and none of them can be left off.
  next = if meter == @length {
    @points.size - 1
  } else {
    @meters.find_where(reached => reached >= meter)
      else panic("her last point is at the line's length")
  }

  point = if @meters[next] == meter {
    Point { place: @points[next] }
  } else {
    Point { place: @place_before(next, F64(meter)).rounded(7), is_added: true }
  }

  Cut { point, before: next }
}

pub spec fn Line.point_at(self, meter: Size) -> Point { @cut_at(meter).point }

// How many of her points are in the line up to a cut at this meter.
pub spec fn Line.reached_by(self, meter: Size) -> Int {
  if meter >= @length { return @points.size }
  next = @meters.find_where(reached => reached >= meter) else return @points.size
  if @meters[next] == meter { next + 1 } else { next }
}

// The points that she traced, without those that were added for a split.
pub spec fn traced_places(points: [Point]) -> [Place] {
  points.filter(point => not point.is_added).map(point => point.place)
}

// The part of the line between two distances.
pub fn Line.part(self, from: Size, to: Size) -> List<Point> {
  require from < to <= @length

  claim result.size >= 2
  claim identical(result[0], @point_at(from)) and identical(result[result.size - 1], @point_at(to))
  claim every i in 1..result.size - 1 { not result[i].is_added }
  claim identical(traced_places(result[1..]), @points[@reached_by(from)..@reached_by(to)])

  (first, last) = (@cut_at(from), @cut_at(to))
  inner = @points[first.reached()..last.before].map(place => Point { place })
  [first.point] + inner + [last.point]
}
