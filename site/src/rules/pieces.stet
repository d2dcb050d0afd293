// Her line, split into a piece for each stretch.
import ./her_labels { HerLabels }
import ./line { Line, Point, traced_places }
import ./stretches { Stretch }
import ./survey { Survey }

pub data Piece { stretch: Stretch, points: List<Point> }

spec fn Piece.last(self) -> Point { @points[@points.size - 1] }

pub fn split(traced: Line, survey: Survey, hers: HerLabels) -> List<Piece> {
  require traced.length == survey.length()

  // There's a piece for each stretch, in order, with that stretch's labels and at least two points.
  claim identical(result.map(piece => piece.stretch), stretches.of(survey, hers))
  claim every piece in result { piece.points.size >= 2 }

  // The pieces run from her first point to her last, and each begins where the one before ends.
  claim identical(result[0].points[0], Point { place: traced.points[0] })
  claim identical(result[result.size - 1].last(), Point {
    place: traced.points[traced.points.size - 1],
  })

  claim every i in 1..result.size { identical(result[i - 1].last(), result[i].points[0]) }

  // Laid end to end, they have all her other points, unmoved and in order. Any more are at splits.
  claim identical(traced_places(result.flat_map(piece => piece.points[1..])), traced.points[1..])
  claim every piece in result {
    every i in 1..piece.points.size - 1 { not piece.points[i].is_added }
  }

  var pieces = List<Piece>()
  listed = stretches.of(survey, hers)
  for i, stretch in listed {
    invariant identical(
      traced_places(pieces.flat_map(piece => piece.points[1..])),
      traced.points[1..traced.reached_by(if i == 0 { 0 } else { listed[i - 1].to })],
    )

    pieces.push(Piece { stretch, points: traced.part(stretch.from, stretch.to) })
  }

  pieces
}
