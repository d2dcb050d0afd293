import ./helpers { mark, survey_of }
import ./survey { Survey }

fn mill_lane() -> Road {
  survey = survey_of(1500, [
    mark(0, 1500, :way(:track)), mark(0, 1500, :surface(:unpaved)),
    mark(1200, 1500, :sight(:trees)),
  ])
  Road { name: " Mill Lane ", start: "the school", end: "  ", survey }
}

test "the list of stretches says where its distances are from" {
  expect stretches_text(mill_lane()) == """
    Labels for Mill Lane. Distances are from the school, going toward the end.

    Stretch 1: 0–1,200 m
    highway=track
    surface=unpaved

    Stretch 2: 1,200–1,500 m
    highway=track
    fixme=not visible, line is a guess
    """
}

test "the questions make a message that stands by itself" {
  expect questions_text(mill_lane()) == """
    Questions about Mill Lane. Distances are from the school, going toward the end.

    1. At 1,200–1,500 m: I couldn’t see this part. Does the way go through, and what is its surface?
    """
}

test "each kind of doubt is put in its own words, and the questions are numbered" {
  survey = survey_of(100, [
    mark(0, 90, :way(:track)), mark(10, 100, :surface(:paved)), mark(20, 25, :water(:bridge)),
    mark(30, 35, :water(:ford)), mark(40, 45, :water(:culvert)), mark(50, 55, :water(:unsure)),
    mark(60, 70, :sight(:shadow)),
  ])
  expect questions_text(Road { survey }) == """
    Questions about Unnamed road. Distances are from the start, going toward the end.

    1. At 0–10 m: I couldn’t tell the surface. Is it paved?
    2. At 20–25 m: Is the bridge still standing, and can it carry a loaded truck?
    3. At 30–35 m: Can vehicles use the ford after rain? In which months is it too deep?
    4. At 40–45 m: The stream seems to pass under the road. Does it flood or wash out here?
    5. At 50–55 m: How do people cross the water: by a bridge, by a ford, or not at all?
    6. At 60–70 m: I couldn’t see this part. Does the way go through, and what is its surface?
    7. At 90–100 m: I couldn’t tell what kind of way this is. Who uses it, and can a car get along it?
    """
}

test "the line is split between stretches, and never at its ends" {
  var road = Road { survey: Survey(100) }
  expect splitting_advice(road) == "Your line needs no splitting."
  road.survey.add(mark(0, 20, :way(:path)))
  expect splitting_advice(road) == "Split your line at 20 m."
  road.survey.add(mark(50, 60, :water(:ford)))
  expect splitting_advice(road) == "Split your line at 20 m, 50 m and 60 m."
}
