import ./helpers { Stroke, drawn_survey, line_a, line_a_points, mark, properties, survey_of }

fn mill_lane() -> Road {
  survey = survey_of(1500, [
    mark(0, 1500, :way(:track)), mark(0, 1500, :surface(:unpaved)),
    mark(1200, 1500, :sight(:trees)),
  ])
  Road { name: " Mill Lane ", start: "the school", end: "  ", survey }
}

test "the list of stretches says where its distances are from" {
  expect mill_lane().stretches_text() == """
    Labels for Mill Lane. Distances are from the school, going toward the end.

    Stretch 1: 0–1,200 m
    highway=track
    surface=unpaved

    Stretch 2: 1,200–1,500 m
    highway=track
    fixme=not visible, line is a guess
    """
}

test "the questions make a message that stands by itself" {
  expect mill_lane().questions_text() == """
    Questions about Mill Lane. Distances are from the school, going toward the end.

    1. At 1,200–1,500 m: I couldn’t see this part. Does the way go through, and what is its surface?
    """
}

test "each kind of doubt is put in its own words, and the questions are numbered" {
  survey = survey_of(100, [
    mark(0, 90, :way(:track)), mark(10, 100, :surface(:paved)), mark(20, 25, :water(:bridge)),
    mark(30, 35, :water(:ford)), mark(40, 45, :water(:culvert)), mark(50, 55, :water(:unsure)),
    mark(60, 70, :sight(:shadow)),
  ])
  expect Road { survey }.questions_text() == """
    Questions about Unnamed road. Distances are from the start, going toward the end.

    1. At 0–10 m: I couldn’t tell the surface. Is it paved?
    2. At 20–25 m: Is the bridge still standing, and can it carry a loaded truck?
    3. At 30–35 m: Can vehicles use the ford after rain? In which months is it too deep?
    4. At 40–45 m: The stream seems to pass under the road. Does it flood or wash out here?
    5. At 50–55 m: How do people cross the water: by a bridge, by a ford, or not at all?
    6. At 60–70 m: I couldn’t see this part. Does the way go through, and what is its surface?
    7. At 90–100 m: I couldn’t tell what kind of way this is. Who uses it, and can a car get along it?
    """
}

test "the line is split between stretches, and never at its ends" {
  var road = Road { survey: Survey(100) }
  expect road.splitting_advice() == "Your line needs no splitting."
  road.survey.add(mark(0, 20, :way(:path)))
  expect road.splitting_advice() == "Split your line at 20 m."
  road.survey.add(mark(50, 60, :water(:ford)))
  expect road.splitting_advice() == "Split your line at 20 m, 50 m and 60 m."
}

test "a road reads back as it was saved" (
  name: Text,
  start: Text,
  end: Text,
  strokes: List<Stroke>,
) {
  road = Road { name, start, end, survey: drawn_survey(strokes) }
  expect json.try_decode<Road>(json.encode(road)) == road
}

// A saved road, written out by hand. Each part has where it starts and stops, and its kind.
fn saved(length: Int, parts: [(Int, Int, Str)]) -> Road? {
  runs = parts.map(((from, to, way)) => {
    seen = `{"way":"` + way + `","sight":"trees","surface":"paved","water":"ford"}`
    "\{\"from\":{from},\"to\":{to},\"value\":{seen}}"
  })

  json.try_decode<Road>(
    "\{\"survey\":\{\"seen\":\{\"all\":[{runs.join(",")}],\"length\":{length}}}}"
  )
}

test "a saved road is used only if its parts cover it exactly, and are joined" {
  expect saved(100, [(0, 40, "road"), (40, 100, "track")])?.survey == survey_of(100, [
    mark(0, 40, :way(:road)), mark(40, 100, :way(:track)), mark(0, 100, :sight(:trees)),
    mark(0, 100, :surface(:paved)), mark(0, 100, :water(:ford)),
  ])
  expect saved(100, [(0, 40, "road"), (41, 100, "track")]) is none
  expect saved(100, [(0, 40, "road"), (39, 100, "track")]) is none
  expect saved(100, [(1, 40, "road"), (40, 100, "track")]) is none
  expect saved(100, [(0, 40, "road"), (40, 99, "track")]) is none
  expect saved(100, [(0, 40, "road"), (40, 101, "track")]) is none
  expect saved(100, [(40, 100, "track"), (0, 40, "road")]) is none
  expect saved(100, [(0, 40, "road"), (40, 40, "path"), (40, 100, "track")]) is none
  expect saved(100, [(0, 40, "road"), (40, 100, "road")]) is none
  expect saved(100, [(0, 40, "road"), (40, 100, "canal")]) is none
  expect saved(100, []) is none
}

test "a saved road is from 1 m to 100 km long" {
  expect saved(0, []) is none
  expect saved(1, [(0, 1, "road")]) is not none
  expect saved(100_000, [(0, 100_000, "road")]) is not none
  expect saved(100_001, [(0, 100_001, "road")]) is none
}

test "a saved road that's absurdly long is turned down, and doesn't hang the page" {
  expect saved(1_000_000_000_000, [(0, 1_000_000_000_000, "road")]) is none
}

test "a saved road of any size is soon used or turned down" {
  length = 2.pow(each(1..=56))
  road = saved(length, [(0, length / 2, "road"), (length / 2, length, "track")])
  expect (road is not none) == (length <= 100_000)
}

fn labeled_road(written: Str) -> Road {
  opened = Opened { line: line_a(), labels: HerLabels([properties(written)]) }
  Road { survey: Survey(1000) }.with_line(opened)
}

test "a saved line is used only if it could be opened, and is as long as its road" {
  road = labeled_road("")
  text = json.encode(road)
  expect text.contains(`"line":` + line_a_points)
  expect json.try_decode<Road>(text) == road
  for (good, bad) in [("-1.9473", "-1.947"), ("-1.9473", "-91"), (":800", ":801")] {
    expect json.try_decode<Road>(text.replace(good, bad)) is none
  }
}

test "her labels are saved in order, and are used only if they could be kept and have a line" {
  road = labeled_road("ref=12 9=a 1=b lit")
  text = json.encode(road)
  expect json.decode<Road>(text) == road and json.encode(json.decode<Road>(text)) == text
  for (good, bad) in [(`"12"`, `"1\n2"`), (`"ref"`, `"a=b"`), (line_a_points, "null")] {
    expect json.try_decode<Road>(text.replace(good, bad)) is none
  }
}

test "her labels go with her line, and leave its names and answers blank" {
  expect labeled_road("name=Kibeho highway=track lit").without_line()
    == Road { survey: Survey(800) }
}

fn file_stem(name: Str) -> Text {
  Road { name, survey: Survey(1) }.file_name().strip_suffix(", labeled.geojson")
    else panic("it always ends so")
}

test "a file's name is cut only where it has to be, and between whole characters" {
  expect file_stem(" Mill Lane ") == "Mill Lane" and file_stem("") == "Unnamed road"
  (letter, most) = each(("a", 221), ("ሀ", 73), ("🌍", 55), ("e\u{301}", 73), ("🇷🇼", 27))
  for count in [most, most + 1, 300] {
    expect file_stem(letter.repeat(count)) == letter.repeat(most)
  }
}

test "a letter with more accents than fit still begins the file's name" {
  expect file_stem("e" + "\u{301}".repeat(200)) == "e" + "\u{301}".repeat(110)
}
