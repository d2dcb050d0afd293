import ./helpers { Stroke, mark, survey_of }

test "a boundary may be a little out, but not far, and may not leave a gap" {
  for (road_ends, track_starts, is_right) in [
    (345, 345, true), (320, 320, false), (355, 365, false),
  ] {
    answered =
      survey_of(800, [mark(0, road_ends, :way(:road)), mark(track_starts, 800, :way(:track))])
    expect (first_miss(answered, :way) is none) == is_right
  }
}

test "under the trees, any surface will do, and so will not knowing the kind" {
  var answered = solution()
  answered.correct(580, 740, [:way(:unsure), :surface(:paved)])
  expect Topic.all.all(topic => first_miss(answered, topic) is none)
}

test "being shown each miss in turn ends with none" (strokes: List<Stroke>, topic: Topic) {
  var answered = survey_of(800, strokes.map(it => mark(it.from * 35, it.to * 35, it.answer)))
  for _ in solution().lane(topic).all { answered.add(first_miss(answered, topic) else break) }
  expect first_miss(answered, topic) is none
}

test "a second bridge on the dry ground beside the real one is a miss" {
  var answered = solution()
  answered.add(mark(120, 130, :water(:bridge)))
  expect first_miss(answered, :water) == mark(0, 140, :water(:dry))
}

// She may be a little out about where things are, but not about what there is.
test "the coach is content only if she has the same things in the same order" {
  topic = each(Topic.way, Topic.sight, Topic.surface, Topic.water)
  expected = solution().lane(topic).all
  for i in 1..expected.size {
    for offset in 0..=10 {
      for answer in [expected[i - 1].value, expected[i].value] {
        var answered = solution()
        from = expected[i].from + offset * 5 - 25
        answered.add(mark(from, from + 7, answer))

        // Under the trees, any surface will do.
        answered.add(mark(580, 740, :surface(:unsure)))
        found = answered.lane(topic).all.map(run => run.value)
        is_alike = found == expected.map(run => run.value)
        expect (first_miss(answered, topic) is none) == is_alike
      }
    }
  }
}
