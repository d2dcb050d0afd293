import ./answers { Answer }
import ./survey { Mark, Survey }

pub fn mark(from: Size, to: Size, answer: Answer) -> Mark { Mark { from, to, value: answer } }

pub fn survey_of(length: Size, marks: [Mark]) -> Survey {
  var built = Survey(length)
  for next in marks { built.add(next) }
  built
}

// Generated marks go on a short road, so that they often touch, overlap and run off its end.
pub const short_road = 20
pub type Point = Int where 0 <= it <= 24
pub data Stroke { from: Point, to: Point, answer: Answer }

pub fn drawn_survey(strokes: [Stroke]) -> Survey {
  survey_of(short_road, strokes.map(stroke => mark(stroke.from, stroke.to, stroke.answer)))
}
