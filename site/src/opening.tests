// Opening her line, and taking it away again.
import test_tabs { BrowserTab, css }
import ./rules/helpers { feature_of, features_of, line_a_points, line_string }
import ./steps {
  confirm_start_over, downloaded, lane, mark, messages, open_at, open_file, open_line_a,
  open_line_a_answered, open_own_road, stretches_on_screen, visit_stretches,
  wait_for_warnings_to_go,
}

with test_tabs

const check_answers =
  "Your answers are still at their old distances. Check them against this line. ×"

fn length(tab: BrowserTab) -> Text { tab.texts(css(".ends b"))[1] }

fn has_line(tab: BrowserTab) -> Bool {
  tab.click("The road")
  is_locked = tab.attribute("Length in meters", "readonly") is not none
  expect tab.is_visible("Remove my line") == is_locked
  is_locked
}

test "her line gives the road its length, is saved, and is one step to undo" {
  tab = open_line_a()
  expect length(tab) == "800 m" and tab.value("Length in meters") == "800"
  expect has_line(tab) and messages(tab).is_empty()
  tab.click("Undo")
  expect length(tab) == "1,000 m" and not has_line(tab) and tab.is_disabled("Undo")
  tab.click("Redo")
  tab.reload()
  expect length(tab) == "800 m" and has_line(tab)
  tab.click("Practice road")
  expect not tab.is_visible("Open my line")
}

test "pressing Open my line doesn't go on to the first question" {
  tab = open_at("My road")
  tab.click("Open my line")
  expect tab.is_visible("Which road did you trace?")
}

test "opening a file doesn't count as typing that isn't saved" {
  tab = open_line_a()
  tab.reload()
  expect tab.browser_messages().is_empty()
}

test "removing her line keeps her answers and length, and is one step to undo" {
  tab = open_line_a_answered()
  before = stretches_on_screen(tab)
  tab.click("The road")
  tab.click("Remove my line")
  expect tab.is_focused("Open my line")
  expect not has_line(tab) and tab.value("Length in meters") == "800"
  expect visit_stretches(tab) == before and before.size == 6
  tab.click("The road")
  tab.type("Length in meters", "900")
  tab.press("tab")
  expect length(tab) == "900 m"
  tab.click("Undo")
  expect not has_line(tab)
  tab.click("Undo")
  expect has_line(tab)
}

test "starting over clears her line" {
  tab = open_line_a()
  confirm_start_over(tab)
  expect length(tab) == "1,000 m" and not has_line(tab)
}

const short_track = """
  <gpx version="1.1" xmlns="http://www.topografix.com/GPX/1/1">
    <wpt lat="61" lon="11"/>
    <trk><trkseg>
      <trkpt lat="60" lon="10"><ele>100</ele></trkpt>
      <trkpt lat="60" lon="10.01"><ele>400</ele></trkpt>
    </trkseg></trk>
  </gpx>
  """

test "a shorter line says what it dropped, and one Undo brings that back" {
  tab = open_at("My road")
  tab.click("1. Kind")
  mark(tab, "Path", 0, 1000)
  tab.click("4. Water")
  mark(tab, "Ford", 900, 910)
  tab.click("The road")
  open_file(tab, short_track)
  expect length(tab) == "556 m" and lane(tab, "water").is_empty()
  expect messages(tab)
    == [check_answers, "Your answers past 556 m were dropped. Undo brings them back. ×"]
  expect downloaded(tab) == [`[[10,60],[10.01,60]] {"highway":"path"}`]
  tab.click("Undo")
  expect length(tab) == "1,000 m" and lane(tab, "water") == ["Ford 900–910 m"] and not has_line(tab)
}

test "another line replaces the one that's open" {
  tab = open_line_a()
  open_file(tab, short_track)
  expect length(tab) == "556 m" and messages(tab).is_empty()
  tab.click("Undo")
  expect length(tab) == "800 m" and has_line(tab)
}

test "a file that's refused says why, changes nothing and leaves nothing to undo" {
  set_time_limit(120s)
  tab = open_line_a_answered()
  tab.click("The road")
  saved = tab.stored(:unsent, "own-road")
  apart = `{"type":"MultiLineString","coordinates":[` + line_a_points + ",[[31,-2],[31.01,-2]]]}"
  (file, reason) = each(
    ("hello", "It can’t be read as GeoJSON or GPX."),
    (`{"type":"Point","coordinates":[30,-2]}`, "It has no line in it."),
    (apart, "It has separate lines."),
    (line_string("[[30,91],[30,89.9]]"), "It has an impossible coordinate."),
    (
      line_string("[[179.999,-16.8],[-179.999,-16.8]]"),
      "Its line steps across the 180th meridian.",
    ),
    (line_string("[[30,0],[30,0]]"), "Its line is under 1 m long."),
    (line_string("[[0,0],[0.9,0]]"), "Its line is over 100,000 m long."),
  )
  open_file(tab, file)
  expect messages(tab).size == 1 and messages(tab)[0].starts_with("traced wasn’t opened. {reason}")
  expect tab.stored(:unsent, "own-road") == saved and has_line(tab)
  tab.click("Undo")
  expect lane(tab, "water").is_empty() and lane(tab, "surface") == ["Unpaved 0–800 m"]
}

test "a line that another tab opens shows here, and can't be undone from here" {
  first = open_at("My road")
  first.type("Name", "Mill Lane")
  first.press("tab")
  _ = open_line_a()
  expect has_line(first) and first.value("Length in meters") == "800" and first.is_disabled("Undo")
  expect first.value("Name") == "Mill Lane"
}

test "a tab that missed another's change doesn't open a line over it" {
  tab = open_line_a_answered()
  tab.click("The road")
  renamed = (tab.stored(:unsent, "own-road") else "").replace(`"name":""`, `"name":"Mill Lane"`)
  tab.store(:unsent, "own-road", renamed, is_heard: false)
  open_file(tab, short_track)
  expect length(tab) == "800 m" and tab.value("Name") == "Mill Lane"
  expect tab.has_text(css(".toast"), "Another tab had changed this road")
  expect not messages(tab).has(check_answers)
}

const line_a_reversed = "[[30.0645,-1.9473],[30.0645,-1.95],[30.06,-1.95]]"

test "she's told to check her answers when they land on another line" {
  tab = open_line_a()
  expect messages(tab).is_empty()
  tab.click("2. Hidden")
  mark(tab, "Trees", 0, 100)
  tab.click("3. Surface")
  mark(tab, "Paved", 0, 800)
  tab.click("The road")
  open_file(tab, feature_of(`{"name": "Mill Lane"}`, line_string(line_a_points)))
  expect messages(tab).is_empty()
  before = downloaded(tab)
  expect before[0].starts_with("[[30.06,-1.95],") and before[0].contains("Mill Lane")

  tab.click("The road")
  open_file(tab, line_string(line_a_reversed))
  expect messages(tab) == [check_answers]
  expect lane(tab, "sight") == ["Trees 0–100 m"] and lane(tab, "surface") == ["Paved 0–800 m"]
  tab.click("Undo")
  expect downloaded(tab) == before

  wait_for_warnings_to_go()
  tab.click("The road")
  open_file(tab, line_string("[[30.06,-1.95],[30.0645,-1.95]]"))
  expect messages(tab)
    == [check_answers, "Your answers past 500 m were dropped. Undo brings them back. ×"]
}

test "she's told to check answers that she gave with no line open, unless the file is refused" {
  tab = open_own_road(800)
  tab.click("1. Kind")
  mark(tab, "Track", 0, 300)
  tab.click("The road")
  open_file(tab, line_string(line_a_points))
  expect messages(tab) == [check_answers]
  wait_for_warnings_to_go()
  open_file(tab, "hello")
  expect messages(tab) == ["traced wasn’t opened. It can’t be read as GeoJSON or GPX. ×"]
}

// Files that have the same `shape` have the same points in the same order. The first three are line
// A, and the next three have its length.
table Traced | shape: Int | length: Int {
  plain      | 0          | 800
  in_parts   | 0          | 800
  as_gpx     | 0          | 800
  reversed   | 1          | 800
  other_bend | 2          | 800
  one_more   | 3          | 800
  shorter    | 4          | 500
  longer     | 5          | 1101
}

fn Traced.file(self) -> Text {
  match self {
    :plain => line_string(line_a_points)
    :in_parts => features_of([
      feature_of(`{"ref": 1}`, line_string("[[30.060,-1.950],[30.0645,-1.95]]")),
      feature_of(`{"ref": 1}`, line_string("[[30.0645,-1.95,9],[30.0645,-1.9473,9]]")),
    ])
    :as_gpx => `<gpx><rte><rtept lon="30.06" lat="-1.95"/><rtept lon="30.0645" lat="-1.95"/>`
      + `<rtept lon="30.0645" lat="-1.9473"/></rte></gpx>`
    :reversed => line_string(line_a_reversed)
    :other_bend => line_string("[[30.06,-1.95],[30.06,-1.9473],[30.0645,-1.9473]]")
    :one_more => line_string("[[30.06,-1.95],[30.062,-1.95],[30.0645,-1.95],[30.0645,-1.9473]]")
    :shorter => line_string("[[30.06,-1.95],[30.0645,-1.95]]")
    :longer => line_string("[[30.06,-1.95],[30.0645,-1.95],[30.0645,-1.9473],[30.0645,-1.9446]]")
  }
}

test "no mark moves onto other points without a warning, and there's no warning otherwise" {
  set_time_limit(120s)
  tab = open_line_a()
  (step, choice, from) = each(
    ("1. Kind", "Track", 0),
    ("2. Hidden", "Trees", 499),
    ("3. Surface", "Paved", 500),
    ("4. Water", "Culvert", 700),
    ("3. Surface", "Can’t tell", 0),
  )
  tab.click(step)
  mark(tab, choice, from, 800)
  tab.click("The road")
  has_line_open = each(true, false)
  if not has_line_open { tab.click("Remove my line") }
  for next in Traced.all {
    saved = tab.stored(:unsent, "own-road")
    open_file(tab, next.file())
    expect tab.value("Length in meters") == "{next.length}"
    has_mark = choice != "Can’t tell" and from < next.length
    expect messages(tab).has(check_answers) == (has_mark and (not has_line_open or next.shape != 0))
    if tab.stored(:unsent, "own-road") != saved { tab.click("Undo") }
    wait_for_warnings_to_go()
  }
}

test "Undo and Redo move her trees from one line to the other, with no warning" {
  tab = open_line_a()
  tab.click("2. Hidden")
  mark(tab, "Trees", 0, 100)
  tab.click("The road")
  open_file(tab, line_string(line_a_reversed))
  tab.click("Dismiss")
  hidden = ` {"highway":"road","fixme":"not visible, line is a guess"}`
  for (button, points) in [
    ("Undo", "[[30.06,-1.95],[30.0608998,-1.95]]"),
    ("Redo", "[[30.0645,-1.9473],[30.0645,-1.9481993]]"),
  ] {
    tab.click(button)
    expect messages(tab).is_empty() and downloaded(tab)[0] == points + hidden
  }
}

test "a line that's in a GeometryCollection isn't opened" {
  tab = open_at("My road")
  open_file(tab, `{"type":"GeometryCollection","geometries":[` + line_string(line_a_points) + "]}")
  expect messages(tab) == ["traced wasn’t opened. It has no line in it. ×"]
  expect length(tab) == "1,000 m"
}
