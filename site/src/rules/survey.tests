import ./helpers { Stroke, drawn_survey, mark, short_road, survey_of }

test "a mark in the middle of another splits it" {
  survey = survey_of(100, [mark(0, 100, :way(:road)), mark(40, 60, :way(:track))])
  expect survey.marks(:way)
    == [mark(0, 40, :way(:road)), mark(40, 60, :way(:track)), mark(60, 100, :way(:road))]
}

test "removing a mark keeps the answers to the other questions there" {
  var survey = survey_of(100, [mark(0, 100, :surface(:paved)), mark(40, 60, :sight(:trees))])
  survey.remove(mark(40, 60, :sight(:trees)))
  expect survey == survey_of(100, [mark(0, 100, :surface(:paved))])
}

test "a mark that's moved leaves nothing behind" {
  var survey = survey_of(100, [mark(10, 30, :water(:bridge))])
  survey.revise(mark(10, 30, :water(:bridge)), mark(20, 40, :water(:ford)))
  expect survey.marks(:water) == [mark(20, 40, :water(:ford))]
}

test "a correction changes only the questions that it answers" {
  var survey = survey_of(100, [mark(0, 50, :sight(:trees)), mark(50, 100, :sight(:cloud))])
  survey.correct(20, 80, [:way(:path), :water(:unsure)])
  expect survey.marks(:way) == [mark(20, 80, :way(:path))]
  expect survey.marks(:water) == [mark(20, 80, :water(:unsure))]
  expect survey.marks(:sight) == [mark(0, 50, :sight(:trees)), mark(50, 100, :sight(:cloud))]
}

test "a road that's shortened and lengthened again has a blank end" {
  var survey = survey_of(100, [mark(0, 100, :surface(:paved))])
  survey.resize(60)
  survey.resize(120)
  expect survey.lane(:surface).all
    == [mark(0, 60, :surface(:paved)), mark(60, 120, :surface(:unsure))]
}

test "each meter has the latest answer that was given for it" (
  strokes: List<Stroke>,
  topic: Topic,
) {
  lane = drawn_survey(strokes).lane(topic)
  for meter in 0..short_road {
    latest = strokes.last_where(it => it.answer.topic() == topic and it.from <= meter < it.to)
    expect lane.at(meter) == some(latest?.answer else topic.blank())
  }
}

test "moving the end of a kind leaves what's hidden there" {
  (track, trees, paved) =
    (mark(0, 80, :way(:track)), mark(50, 100, :sight(:trees)), mark(0, 100, :surface(:paved)))
  var survey = survey_of(100, [track, trees, paved])
  survey.revise(track, mark(0, 60, :way(:track)))
  expect survey == survey_of(100, [mark(0, 60, :way(:track)), trees, paved])
}
