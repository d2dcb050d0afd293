import ./helpers { Stroke, drawn_survey, line_a, line_a_points, mark, properties, survey_of }

test "a road reads back as it was saved" (
  name: Text,
  start: Text,
  end: Text,
  strokes: List<Stroke>,
) {
  road = Road { name, start, end, survey: drawn_survey(strokes) }
  expect json.try_decode<Road>(json.encode(road)) == road
}

// A saved road, written out by hand. Each part has where it starts and stops, and its kind.
fn saved(length: Int, parts: [(Int, Int, Str)]) -> Road? {
  runs = parts.map(((from, to, way)) => {
    seen = `{"way":"` + way + `","sight":"trees","surface":"paved","water":"ford"}`
    "\{\"from\":{from},\"to\":{to},\"value\":{seen}}"
  })

  json.try_decode<Road>(
    "\{\"survey\":\{\"seen\":\{\"all\":[{runs.join(",")}],\"length\":{length}}}}"
  )
}

test "a saved road is used only if its parts cover it exactly, and are joined" {
  expect saved(100, [(0, 40, "road"), (40, 100, "track")])?.survey == survey_of(100, [
    mark(0, 40, :way(:road)), mark(40, 100, :way(:track)), mark(0, 100, :sight(:trees)),
    mark(0, 100, :surface(:paved)), mark(0, 100, :water(:ford)),
  ])
  expect saved(100, [(0, 40, "road"), (41, 100, "track")]) is none
  expect saved(100, [(0, 40, "road"), (39, 100, "track")]) is none
  expect saved(100, [(1, 40, "road"), (40, 100, "track")]) is none
  expect saved(100, [(0, 40, "road"), (40, 99, "track")]) is none
  expect saved(100, [(0, 40, "road"), (40, 101, "track")]) is none
  expect saved(100, [(40, 100, "track"), (0, 40, "road")]) is none
  expect saved(100, [(0, 40, "road"), (40, 40, "path"), (40, 100, "track")]) is none
  expect saved(100, [(0, 40, "road"), (40, 100, "road")]) is none
  expect saved(100, [(0, 40, "road"), (40, 100, "canal")]) is none
  expect saved(100, []) is none
}

test "a saved road is from 1 m to 100 km long" {
  expect saved(0, []) is none
  expect saved(1, [(0, 1, "road")]) is not none
  expect saved(100_000, [(0, 100_000, "road")]) is not none
  expect saved(100_001, [(0, 100_001, "road")]) is none
}

test "a saved road that's absurdly long is turned down, and doesn't hang the page" {
  expect saved(1_000_000_000_000, [(0, 1_000_000_000_000, "road")]) is none
}

test "a saved road of any size is soon used or turned down" {
  length = 2.pow(each(1..=56))
  road = saved(length, [(0, length / 2, "road"), (length / 2, length, "track")])
  expect (road is not none) == (length <= 100_000)
}

fn labeled_road(written: Str) -> Road {
  opened = Opened { line: line_a(), labels: HerLabels([properties(written)]) }
  Road { survey: Survey(1000) }.with_line(opened)
}

test "a saved line is used only if it could be opened, and is as long as its road" {
  road = labeled_road("")
  text = json.encode(road)
  expect text.contains(`"line":` + line_a_points)
  expect json.try_decode<Road>(text) == road
  for (good, bad) in [("-1.9473", "-1.947"), ("-1.9473", "-91"), (":800", ":801")] {
    expect json.try_decode<Road>(text.replace(good, bad)) is none
  }
}

test "her labels are saved in order, and are used only if they could be kept and have a line" {
  road = labeled_road("ref=12 9=a 1=b lit")
  text = json.encode(road)
  expect json.decode<Road>(text) == road and json.encode(json.decode<Road>(text)) == text
  for (good, bad) in [(`"12"`, `"1\n2"`), (`"ref"`, `"a=b"`), (line_a_points, "null")] {
    expect json.try_decode<Road>(text.replace(good, bad)) is none
  }
}

test "her labels go with her line, and leave its names and answers blank" {
  expect labeled_road("name=Kibeho highway=track lit").without_line()
    == Road { survey: Survey(800) }
}
