import ./helpers { Stroke, drawn_survey, mark, short_road, survey_of }
import ./her_labels { HerLabels }
import ./stretches
import ./survey { Mark }

fn outline(marks: [Mark]) -> List<Text> {
  questions(survey_of(100, marks)).map(it => "{it.from}-{it.to} {it.value.name}")
}

test "a road that's all plain to see raises no questions" {
  expect outline([mark(0, 100, :way(:road)), mark(0, 100, :surface(:paved))]).is_empty()
}

test "questions come in the road's order, once for each doubt" {
  expect outline([
    mark(0, 50, :way(:road)),
    mark(50, 95, :way(:track)),
    mark(0, 80, :surface(:unpaved)),
    mark(5, 10, :water(:ford)),
    mark(15, 20, :water(:bridge)),
    mark(25, 30, :water(:culvert)),
    mark(40, 55, :sight(:trees)),
    mark(55, 70, :sight(:cloud)),
    mark(60, 65, :water(:bridge)),
  ])
    == [
      "5-10 ford", "15-20 bridge", "25-30 culvert", "40-70 hidden", "60-65 crossing",
      "80-100 surface", "95-100 way",
    ]
}

test "whatever the labels leave unknown is asked about, and only there" (strokes: List<Stroke>) {
  survey = drawn_survey(strokes)
  (listed, all_asked) = (stretches.of(survey, HerLabels.empty()), questions(survey))
  for meter in 0..short_road {
    stretch = listed.first_where(it => it.has(meter)) else panic("every meter has a stretch")
    labels = stretch.value.from_guide
    asked = all_asked.filter(question => question.has(meter)).map(question => question.value)
    expect labels.has(:unknown_way) == asked.has(:way)
    expect labels.all(label => label.key != "surface")
      == (asked.has(:surface) or asked.has(:hidden))
    expect (labels.has(:guessed_crossing) or labels.has(:guessed_both)) == asked.has(:crossing)
  }
}

test "no part of the road is asked the same question twice" (strokes: List<Stroke>) {
  all_asked = questions(drawn_survey(strokes))
  for i, later in all_asked {
    expect all_asked[..i].all(earlier => earlier.value != later.value or earlier.to < later.from)
  }
}
