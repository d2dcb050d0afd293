import ./helpers { Stroke, drawn_survey, mark, short_road, survey_of }
import ./her_labels { HerLabels }
import ./stretches
import ./survey { Mark }

fn outline(marks: [Mark]) -> List<Text> {
  stretches.of(survey_of(100, marks), HerLabels.empty())
    .map(it => "{it.from}-{it.to} {it.value.texts().join(" ")}")
}

test "a road with no answers is one stretch of unknown kind" {
  expect outline([]) == ["0-100 highway=road"]
}

test "a bridge, a ford and a guess get different labels, and a culvert doesn't split the road" {
  expect outline([
    mark(0, 100, :way(:street)),
    mark(0, 10, :water(:bridge)),
    mark(10, 20, :water(:ford)),
    mark(20, 30, :water(:unsure)),
    mark(50, 60, :water(:culvert)),
  ])
    == [
      "0-10 highway=residential bridge=yes layer=1",
      "10-20 highway=residential ford=yes",
      "20-30 highway=residential fixme=water crossing, type unknown",
      "30-100 highway=residential",
    ]
}

test "different answers that give identical labels make one stretch" {
  expect outline([
    mark(0, 100, :way(:path)),
    mark(0, 40, :surface(:paved)),
    mark(40, 100, :surface(:unpaved)),
    mark(30, 50, :sight(:trees)),
    mark(50, 70, :sight(:cloud)),
  ])
    == [
      "0-30 highway=path surface=paved",
      "30-70 highway=path fixme=not visible, line is a guess",
      "70-100 highway=path surface=unpaved",
    ]
}

test "a bridge that's hidden is a guess" {
  expect outline([mark(0, 100, :water(:bridge)), mark(0, 100, :sight(:shadow))])
    == ["0-100 highway=road fixme=not visible, line and water crossing are guesses"]
}

test "there's always a highway label, and no key is given twice" (seen: Seen) {
  keys = labels(seen).map(label => "{label.key}")
  expect keys.has("highway") and Set.of(keys).size == keys.size
}

test "neighbors never read the same, in any order" (strokes: List<Stroke>) {
  found = stretches.of(drawn_survey(strokes), HerLabels.empty())
  texts = found.map(stretch => stretch.value.texts().sorted())
  for i in 1..texts.size { expect texts[i - 1] != texts[i] }
  expect found.sum(stretch => stretch.to - stretch.from) == short_road
}

test "each label is spelled as a map editor expects" {
  expect Label.all.map(label => "{label.name} {label.text()}") == [
    "minor_road highway=unclassified",
    "street highway=residential",
    "track highway=track",
    "path highway=path",
    "unknown_way highway=road",
    "paved surface=paved",
    "unpaved surface=unpaved",
    "bridge bridge=yes",
    "above layer=1",
    "ford ford=yes",
    "guessed_line fixme=not visible, line is a guess",
    "guessed_crossing fixme=water crossing, type unknown",
    "guessed_both fixme=not visible, line and water crossing are guesses",
  ]
}

test "a bridge is above the stream, whatever its surface" {
  expect outline([
    mark(0, 100, :way(:track)),
    mark(0, 100, :water(:bridge)),
    mark(0, 30, :surface(:paved)),
    mark(30, 60, :surface(:unpaved)),
  ])
    == [
      "0-30 highway=track surface=paved bridge=yes layer=1",
      "30-60 highway=track surface=unpaved bridge=yes layer=1",
      "60-100 highway=track bridge=yes layer=1",
    ]
}
