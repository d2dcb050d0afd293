// Distances along the strip.
import ./draft { Span }
import ./road { Road }

const spacings = [1, 2, 5, 10, 20, 50, 100, 200, 500, 1000, 2000, 5000, 10_000]

fn spacing(length: Size) -> Int { spacings.first_where(gap => length <= gap * 8) else 20_000 }

// Round distances to number on the ruler. The two ends have labels of their own.
pub fn ticks(length: Size) -> List<Int> {
  gap = spacing(length)
  List.filled_by(max(length - 1, 0) / gap, i => (i + 1) * gap)
}

expect ticks(800) == [100, 200, 300, 400, 500, 600, 700]
expect ticks(2350) == [500, 1000, 1500, 2000]
expect ticks(1).is_empty()

fn nearest_meter(fraction: F64, length: Size) -> Int {
  (fraction * F64(length)).round().to_int_clamped(0, length)
}

// The distance at a fraction of the strip's width. A hand isn't exact, so this is a round number,
// or else an end of the road or one of `edges` if that's close. Near misses would leave slivers.
fn distance_at(fraction: F64, length: Size, edges: [Int]) -> Int {
  claim 0 <= result <= length or edges.has(result)

  grain = max(spacing(length) / 20, 1)
  exact = nearest_meter(fraction, length)
  var nearest: Int = if exact < length / 2 { 0 } else { length }
  for edge in edges {
    if (edge - exact).abs() < (nearest - exact).abs() { nearest = edge }
  }

  if (nearest - exact).abs() <= max(length / 100, grain / 2) { return nearest }
  (exact + grain / 2) / grain * grain
}

expect distance_at(0.452, 800, []) == 360
expect distance_at(0.452, 800, [100, 357, 370]) == 357
expect distance_at(0.009, 800, []) == 0
expect distance_at(0.999, 2351, []) == 2351

test "a drag never leaves the road" (percent: i8, length: u16) {
  expect 0 <= distance_at(F64(percent) / 100.0, length, []) <= length
}

// The part that a drag picks. `pressed` and `released` are fractions of the strip's width.
pub fn dragged_span(pressed: F64, released: F64, road: Road) -> Span {
  // It can always be marked.
  claim result.from < result.to <= road.survey.length()

  length = road.survey.length()
  edges = road.survey.seen.all.map(run => Int(run.from))
  (first, last) = (distance_at(pressed, length, edges), distance_at(released, length, edges))
  if first != last { return Span { from: min(first, last), to: max(first, last) } }

  // Both ends were drawn to one distance, so this drag is taken just as she made it.
  (start, stop) = (nearest_meter(pressed, length), nearest_meter(released, length))
  if start != stop { return Span { from: min(start, stop), to: max(start, stop) } }
  under_middle = ((pressed + released) / 2.0 * F64(length)).to_int_clamped(0, length - 1)
  Span { from: under_middle, to: under_middle + 1 }
}

// The part between the two handles. The one that she has moved stops a meter short of the other.
pub fn span_between(low: Size, high: Size, has_low_moved: Bool, road: Road) -> Span {
  require low <= high <= road.survey.length()

  // It can always be marked.
  claim result.from < result.to <= road.survey.length()
  claim if low < high { result == Span { from: low, to: high } }

  if low < high { return Span { from: low, to: high } }
  from = (if has_low_moved { low - 1 } else { low }).clamp(0, road.survey.length() - 1)
  Span { from, to: from + 1 }
}
