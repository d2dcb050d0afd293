import ./helpers { mark, survey_of }

fn mill_lane() -> Road {
  survey = survey_of(1500, [
    mark(0, 1500, :way(:track)), mark(0, 1500, :surface(:unpaved)),
    mark(1200, 1500, :sight(:trees)),
  ])
  Road { name: " Mill Lane ", start: "the school", end: "  ", survey }
}

test "the list of stretches says where its distances are from" {
  expect mill_lane().stretches_text() == """
    Labels for Mill Lane. Distances are from the school, going toward the end.

    Stretch 1: 0–1,200 m
    highway=track
    surface=unpaved

    Stretch 2: 1,200–1,500 m
    highway=track
    fixme=not visible, line is a guess
    """
}

test "the questions make a message that stands by itself" {
  expect mill_lane().questions_text() == """
    Questions about Mill Lane. Distances are from the school, going toward the end.

    1. At 1,200–1,500 m: I couldn’t see this part. Does the way go through, and what is its surface?
    """
}

test "the line is split between stretches, and never at its ends" {
  var road = Road { survey: Survey(100) }
  expect road.splitting_advice() == "Your line needs no splitting."
  road.survey.add(mark(0, 20, :way(:path)))
  expect road.splitting_advice() == "Split your line at 20 m."
  road.survey.add(mark(50, 60, :water(:ford)))
  expect road.splitting_advice() == "Split your line at 20 m, 50 m and 60 m."
}
