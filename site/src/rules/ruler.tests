import ./distances { Length }
import ./helpers { mark, survey_of }

// A drag between two distances, on a road whose kind changes at `edge`.
fn drag(pressed: F64, released: F64, length: Length, edge: Size) -> (Int, Int) {
  road = Road { survey: survey_of(length, [mark(0, edge, :way(:road))]) }
  span = dragged_span(pressed / F64(length), released / F64(length), road)
  (span.from, span.to)
}

test drag {
  600.0, 620.0, 2400, 1200        => (600, 625)
  1190.0, 1240.0, 2400, 1200      => (1200, 1250)
  1189.6, 1210.4, 2400, 1200      => (1190, 1210)
  1520.0, 1480.0, 6200, 0         => (1480, 1520)
  12.0, -50.0, 2400, 0            => (0, 12)
  99_500.0, 100_900.0, 100_000, 0 => (99_500, 100_000)
  4.6, 4.9, 10, 0                 => (4, 5)
  5.1, 5.4, 10, 0                 => (5, 6)
  0.0, -3.0, 10, 0                => (0, 1)
  10.0, 13.0, 10, 0               => (9, 10)
}

// Places on a strip that's 1,000 pixels wide. A drag can go on past either end.
type Pixel = Int where 0 <= it <= 1000
type Movement = Int where -30 <= it <= 30

test "a short drag lands as its ends would, or if they'd meet, within a meter of her hand" (
  x: Pixel,
  moved: Movement,
  length: Length,
  edge_x: Pixel,
) {
  edge = length * edge_x / 1000
  hand = [min(x, x + moved), max(x, x + moved)].map(at => F64(at * length) / 1000.0)
  (from, to) = drag(F64(x * length) / 1000.0, F64((x + moved) * length) / 1000.0, length, edge)
  ends = hand.map(at => distance_at(at / F64(length), length, [0, edge]))
  if ends[0] != ends[1] {
    expect (from, to) == (ends[0], ends[1])
  } else {
    expect (F64(from) - hand[0].clamp(0.0, F64(length))).abs() <= 1.0
    expect (F64(to) - hand[1].clamp(0.0, F64(length))).abs() <= 1.0
  }
}
