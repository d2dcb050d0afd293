// Keeping the labels that her line already has.
import json
import test_tabs { BrowserTab, css }
import ./rules/helpers { feature_of, features_of, line_a_points, line_string }
import ./steps {
  confirm_start_over, cross_check_stretches, downloaded, lane, mark, messages, named_keys, open_at,
  open_file, stretches_on_screen, visit_stretches,
}

with test_tabs

fn open_labeled(properties: Str) -> BrowserTab {
  tab = open_at("My road")
  open_file(tab, feature_of(properties, line_string(line_a_points)))
  tab
}

fn open_kibeho() -> BrowserTab {
  tab = open_labeled(
    `{"name": "Route de Kibeho", "highway": "unclassified", "ref": "DR 108", "lanes": 2}`
  )
  tab.click("1. Kind")
  mark(tab, "Road", 0, 500)
  mark(tab, "Track", 500, 800)
  tab.reload()
  tab.click("Your labels")
  tab
}

const kibeho = "name=Route de Kibeho ref=DR 108 lanes=2"

test "her labels are listed, copied and downloaded after the guide's, even after a reload" {
  tab = open_kibeho()
  expect visit_stretches(tab)
    == ["0–500 m highway=unclassified {kibeho}", "500–800 m highway=track {kibeho}"]
  expect tab.texts(css("#stretch-1 dd"))
    == ["It means a minor road, and not an unknown one."]
      + List<Text>.filled(3, "It was on your line.")
  lines = "name=Route de Kibeho\nref=DR 108\nlanes=2"
  tab.click("Copy stretch 1")
  expect tab.copied() == "highway=unclassified\n{lines}"
  tab.click("Copy stretch 2")
  expect tab.copied() == "highway=track\n{lines}"
  tab.click("Copy all stretches")
  expect (tab.copied() else "").ends_with(
    "0–500 m\nhighway=unclassified\n{lines}\n\nStretch 2: 500–800 m\nhighway=track\n{lines}"
  )
  rest = `"name":"Route de Kibeho","ref":"DR 108","lanes":"2"}`
  expect downloaded(tab) == [
    `[[30.06,-1.95],[30.0645,-1.95]] {"highway":"unclassified",` + rest,
    `[[30.0645,-1.95],[30.0645,-1.9473]] {"highway":"track",` + rest,
  ]
  expect named_keys(tab) == ["highway"]
  tab.click("The road")
  expect tab.value("Name") == ""
}

test "a stretch that's corrected to match its neighbor is joined to it, and keeps her labels" {
  tab = open_kibeho()
  tab.click("Correct stretch 2")
  tab.type("What kind of way is it?", "Road")
  expect tab.texts(css(".preview p")) == ["0–800 m highway=unclassified {kibeho}"]
  tab.click("Save correction")
  expect visit_stretches(tab) == ["0–800 m highway=unclassified {kibeho}"]
    and named_keys(tab).is_empty()
}

test "her labels come and go with her line" {
  tab = open_kibeho()
  labeled = visit_stretches(tab)
  plain: List<Text> = ["0–500 m highway=unclassified", "500–800 m highway=track"]
  tab.click("The road")
  tab.click("Remove my line")
  expect visit_stretches(tab) == plain and named_keys(tab).is_empty()
  tab.click("Undo")
  expect visit_stretches(tab) == labeled and named_keys(tab) == ["highway"]
  tab.click("The road")
  open_file(tab, "hello")
  expect visit_stretches(tab) == labeled and named_keys(tab) == ["highway"]
  tab.click("The road")
  open_file(tab, """
    <gpx><trk><name>Morning ride</name><trkseg>
      <trkpt lon="30.06" lat="-1.95"/>
      <trkpt lon="30.0645" lat="-1.95"/>
      <trkpt lon="30.0645" lat="-1.9473"/>
    </trkseg></trk></gpx>
    """)
  expect visit_stretches(tab) == plain and named_keys(tab).is_empty()
}

test "her download opens with the labels that its pieces share" {
  tab = open_kibeho()
  tab.click("Download my line")
  confirm_start_over(tab)
  expect visit_stretches(tab) == ["0–1,000 m highway=road"]
  tab.click("The road")
  open_file(tab, tab.downloads()[0].text())
  expect visit_stretches(tab) == ["0–800 m highway=road {kibeho}"]
    and named_keys(tab) == ["highway"]
}

test "a line of several features keeps the labels that they all have" {
  tab = open_at("My road")
  open_file(tab, features_of([
    feature_of(
      `{"name": "Mill Lane", "ref": "12", "source": "survey"}`,
      line_string("[[30.06,-1.95],[30.0645,-1.95]]"),
    ),
    feature_of(`{"amenity": "school"}`, `{"type":"Point","coordinates":[30.06,-1.95]}`),
    feature_of(
      `{"ref": "14", "name": "Mill Lane"}`,
      line_string("[[30.0645,-1.95],[30.0645,-1.9473]]"),
    ),
  ]))
  expect visit_stretches(tab) == ["0–800 m highway=road name=Mill Lane"]
  expect named_keys(tab) == ["ref", "source"]
}

fn open_odd_labels(letters: Size) -> BrowserTab {
  open_labeled(
    `{"name": "Chemin \"du Marché\" <b>", "name:ar": "طريق السوق", "width": 3.50, `
      + `"note": "one\ntwo", "oneway": true, "lit": null, "ref": "", "a=b": "c", `
      + `"description": `
      + json.quote("m".repeat(letters))
      + "}"
  )
}

test "odd labels are kept just as they were, or else left off" {
  tab = open_odd_labels(256)
  labels = ["highway=road", `name=Chemin "du Marché" <b>`, "name:ar=طريق السوق", "width=3.50"]
  expect visit_stretches(tab) == ["0–800 m {labels.join(" ")}"]
  tab.click("Copy stretch 1")
  expect tab.copied() == labels.join("\n")
  expect named_keys(tab) == ["note", "oneway", "lit", "ref", "a=b", "description"]
  tab.reload()
  expect visit_stretches(tab).size == 1 and named_keys(tab).size == 6
  expect downloaded(tab) == [
    line_a_points
      + ` {"highway":"road","name":"Chemin \"du Marché\" <b>",`
      + `"name:ar":"طريق السوق","width":"3.50"}`,
  ]
}

test "the longest label is kept, and fits a phone" {
  set_time_limit(120s)
  tab = open_odd_labels(255)
  tab.resize(390, 800)
  expect visit_stretches(tab)[0].ends_with("width=3.50 description={"m".repeat(255)}")
  for part in ["html", ".steps", ".stretch"] { expect not tab.overflows_horizontally(css(part)) }
  tab.click("Correct stretch 1")
  expect not tab.overflows_horizontally(css("dialog[open]"))
}

test "a key that's empty or too long is named, and fits a phone" {
  set_time_limit(120s)
  long = "k".repeat(300)
  tab = open_labeled(`{"": "a", ` + json.quote(long) + `: "b"}`)
  tab.resize(390, 800)
  expect visit_stretches(tab) == ["0–800 m highway=road"] and named_keys(tab) == ["“”", long]
  for part in ["html", ".steps", ".download"] { expect not tab.overflows_horizontally(css(part)) }
}

test "her surface isn't her answer, doesn't go under the trees, and doesn't split the road" {
  tab = open_labeled(`{"surface": "paved"}`)
  expect lane(tab, "surface").is_empty()
  tab.click("3. Surface")
  mark(tab, "Paved", 0, 200)
  tab.click("2. Hidden")
  mark(tab, "Trees", 500, 800)
  expect downloaded(tab) == [
    `[[30.06,-1.95],[30.0645,-1.95]] {"highway":"road","surface":"paved"}`,
    `[[30.0645,-1.95],[30.0645,-1.9473]] {"highway":"road","fixme":"not visible, line is a guess"}`,
  ]
  expect tab.texts(css(".piece")) == ["1", "2"] and tab.count(css(".shape .part")) == 2
  expect named_keys(tab) == ["surface"]
}

test "the same labels in another order are another line, and one step to undo" {
  tab = open_labeled(`{"a": 1, "b": 2}`)
  expect visit_stretches(tab) == ["0–800 m highway=road a=1 b=2"]
  tab.click("The road")
  open_file(tab, feature_of(`{"b": 2, "a": 1}`, line_string(line_a_points)))
  expect visit_stretches(tab) == ["0–800 m highway=road b=2 a=1"]
  tab.click("Undo")
  expect visit_stretches(tab) == ["0–800 m highway=road a=1 b=2"]
}

test "a line that was saved before labels were kept still opens, with none" {
  tab = open_at("My road")
  seen = `{"way":"track","sight":"clear","surface":"unsure","water":"dry"}`
  tab.store(
    :unsent,
    "own-road",
    `{"name":"","start":"","end":"","survey":{"seen":{"all":[{"from":0,"to":800,"value":`
      + seen
      + `}],"length":800}},"line":`
      + line_a_points
      + "}",
  )
  tab.reload()
  expect downloaded(tab) == [line_a_points + ` {"highway":"track"}`] and named_keys(tab).is_empty()
}

test "her bridge and its layer are left off a ford, a guess, a culvert and a hidden part" {
  tab = open_labeled(`{"bridge": "yes", "layer": "1"}`)
  tab.click("2. Hidden")
  mark(tab, "Trees", 400, 500)
  tab.click("4. Water")
  mark(tab, "Ford", 100, 120)
  mark(tab, "Guess", 200, 220)
  mark(tab, "Bridge", 300, 320)
  mark(tab, "Culvert", 600, 610)
  expect cross_check_stretches(tab) == [
    "0–100 m highway=road bridge=yes layer=1",
    "100–120 m highway=road ford=yes",
    "120–200 m highway=road bridge=yes layer=1",
    "200–220 m highway=road fixme=water crossing, type unknown",
    "220–400 m highway=road bridge=yes layer=1",
    "400–500 m highway=road fixme=not visible, line is a guess",
    "500–600 m highway=road bridge=yes layer=1",
    "600–610 m highway=road",
    "610–800 m highway=road bridge=yes layer=1",
  ]
  expect named_keys(tab) == ["bridge", "layer"]
}

test "her ford is left off a bridge and a guess, but a layer that has no bridge stays" {
  tab = open_labeled(`{"ford": "yes", "layer": "-1"}`)
  tab.click("4. Water")
  mark(tab, "Bridge", 100, 120)
  mark(tab, "Guess", 200, 220)
  expect cross_check_stretches(tab) == [
    "0–100 m highway=road ford=yes layer=-1",
    "100–120 m highway=road bridge=yes layer=1",
    "120–200 m highway=road ford=yes layer=-1",
    "200–220 m highway=road fixme=water crossing, type unknown layer=-1",
    "220–800 m highway=road ford=yes layer=-1",
  ]
  expect named_keys(tab) == ["ford", "layer"]
}

test "the fixme of her own download comes off where she can now see the surface" {
  tab = open_labeled("\{}")
  tab.click("2. Hidden")
  mark(tab, "Cloud", 0, 800)
  _ = downloaded(tab)
  confirm_start_over(tab)
  open_file(tab, tab.downloads()[0].text())
  fixme = "fixme=not visible, line is a guess"
  expect cross_check_stretches(tab) == ["0–800 m highway=road {fixme}"]
  tab.click("1. Kind")
  mark(tab, "Road", 0, 800)
  tab.click("3. Surface")
  mark(tab, "Paved", 0, 500)
  expect cross_check_stretches(tab)
    == ["0–500 m highway=unclassified surface=paved", "500–800 m highway=unclassified {fixme}"]
  expect named_keys(tab) == ["highway", "fixme"]
  tab.click("2. Hidden")
  mark(tab, "Trees", 400, 500)
  expect cross_check_stretches(tab)
    == ["0–400 m highway=unclassified surface=paved", "400–800 m highway=unclassified {fixme}"]
}

test "a ford settles her fixme about a crossing, but a surface doesn't, and nor is any other lost" {
  (note, is_settled) = each(("water crossing, type unknown", true), ("check name", false))
  tab = open_labeled(`{"fixme": ` + json.quote(note) + "}")
  tab.click("3. Surface")
  mark(tab, "Paved", 0, 800)
  kept = "highway=road surface=paved fixme={note}"
  expect cross_check_stretches(tab) == ["0–800 m {kept}"] and named_keys(tab).is_empty()
  tab.click("4. Water")
  mark(tab, "Ford", 100, 120)
  ford = "highway=road surface=paved ford=yes{if is_settled { "" } else { " fixme={note}" }}"
  expect cross_check_stretches(tab) == ["0–100 m {kept}", "100–120 m {ford}", "120–800 m {kept}"]
  expect named_keys(tab).join(" ") == if is_settled { "fixme" } else { "" }
}

test "a bridge that's kept takes her layer off a ford even if it says no, and one that's lost doesn't" {
  tab = open_labeled(`{"bridge": "no", "layer": "-1"}`)
  tab.click("4. Water")
  mark(tab, "Ford", 100, 120)
  expect cross_check_stretches(tab) == [
    "0–100 m highway=road bridge=no layer=-1",
    "100–120 m highway=road ford=yes",
    "120–800 m highway=road bridge=no layer=-1",
  ]
  expect named_keys(tab) == ["bridge", "layer"]
  tab.click("The road")
  open_file(tab, features_of([
    feature_of(`{"bridge": "yes", "layer": "-1"}`, line_string("[[30.06,-1.95],[30.0645,-1.95]]")),
    feature_of(`{"layer": "-1"}`, line_string("[[30.0645,-1.95],[30.0645,-1.9473]]")),
  ]))
  expect messages(tab).is_empty()
  expect cross_check_stretches(tab) == [
    "0–100 m highway=road layer=-1",
    "100–120 m highway=road ford=yes layer=-1",
    "120–800 m highway=road layer=-1",
  ]
  expect named_keys(tab) == ["bridge"]
}

fn correct_first_to_ford(tab: BrowserTab) {
  tab.click("Correct stretch 1")
  tab.type("Does it cross any water?", "Ford")
  expect tab.texts(css(".preview p")) == ["0–300 m highway=track ford=yes"]
}

test "a correction to a ford takes off her bridge once it's saved, and not if she clicks outside" {
  set_time_limit(120s)
  tab = open_labeled(`{"bridge": "yes", "layer": "1"}`)
  tab.click("1. Kind")
  mark(tab, "Track", 0, 300)
  tab.click("Your labels")
  correct_first_to_ford(tab)
  tab.point_at(css("dialog[open]"), -20.0, 20.0)
  tab.pointer_down()
  tab.pointer_up()
  expect tab.count(css("dialog[open]")) == 0 and messages(tab).is_empty()
  second = "300–800 m highway=road bridge=yes layer=1"
  expect stretches_on_screen(tab) == ["0–300 m highway=track bridge=yes layer=1", second]
  expect named_keys(tab).is_empty()
  correct_first_to_ford(tab)
  tab.click("Save correction")
  expect stretches_on_screen(tab) == ["0–300 m highway=track ford=yes", second]
  expect named_keys(tab) == ["bridge", "layer"]
}

test "where she can't tell the surface, her line's comes back, and someone local is still asked" {
  tab = open_labeled(`{"surface": "paved"}`)
  tab.click("3. Surface")
  mark(tab, "Unpaved", 0, 800)
  mark(tab, "Can’t tell", 0, 300)
  expect cross_check_stretches(tab)
    == ["0–300 m highway=road surface=paved", "300–800 m highway=road surface=unpaved"]
  expect named_keys(tab) == ["surface"]
  expect tab.texts(css(".local li")).filter(asked => asked.contains("surface"))
    == ["0–300 m near -1.95000, 30.06135 I couldn’t tell the surface. Is it paved?"]
}
