// What the page tests do again and again.
import json
import test_tabs { BrowserTab, becomes_true, css, open_tab, wait }
import ./rules/helpers { line_a_points, line_string }

pub fn open_at(step: Str) -> BrowserTab {
  tab = open_tab("/")
  tab.click(step)
  tab
}

pub fn open_own_road(length: Int) -> BrowserTab {
  tab = open_at("My road")
  tab.type("Length in meters", "{length}")
  tab.press("tab")
  tab
}

pub fn fill_in(tab: BrowserTab, choice: Str, from: Int, to: Int) {
  tab.click(css("input[aria-label='{choice}']"))
  tab.type("Starts at", "{from}")
  tab.type("Stops at", "{to}")
}

pub fn mark(tab: BrowserTab, choice: Str, from: Int, to: Int) {
  fill_in(tab, choice, from, to)
  tab.click("Mark it")
}

pub fn confirm_start_over(tab: BrowserTab) {
  tab.click("Start over")
  tab.click("Clear this road")
}

pub fn scroll_to_top(tab: BrowserTab) { tab.scroll_by(css("#step-heading"), 0.0, -1000.0) }

// A warning shows for ten seconds, and an earlier one would be mistaken for the next step's.
pub fn wait_for_warnings_to_go() { wait(11s) }

pub fn lane(tab: BrowserTab, topic: Str) -> List<Text> { tab.texts(css(".lane-{topic} .mark")) }

pub fn span(tab: BrowserTab) -> Text { "{tab.value("Starts at")} to {tab.value("Stops at")}" }

// All that the page is telling her: a problem with her answer, a warning, or one of Stet's notices.
pub fn messages(tab: BrowserTab) -> List<Text> {
  tab.texts(css(".where .danger, .toast, #notices"))
}

// Each stretch in the list, as its extent and then its labels. There are none at any other step.
pub fn stretches_on_screen(tab: BrowserTab) -> List<Text> {
  List.filled_by(tab.count(css(".stretch")), i => {
    tab.texts(css("#stretch-{i + 1} h3, #stretch-{i + 1} code")).join(" ")
  })
}

// Goes to Your labels, and reads the list.
pub fn visit_stretches(tab: BrowserTab) -> List<Text> {
  tab.click("Your labels")
  stretches_on_screen(tab)
}

// Goes to the list and reads it, and expects the same labels in the copied text and the download.
pub fn cross_check_stretches(tab: BrowserTab) -> List<Text> {
  shown = visit_stretches(tab)
  pieces = downloaded(tab)
  expect pieces.size == shown.size
  for i, piece in pieces {
    labels = tab.texts(css("#stretch-{i + 1} code"))
    tab.click("Copy stretch {i + 1}")
    expect tab.copied() == labels.join("\n")
    expect piece.ends_with(` {"` + labels.join(`","`).replace("=", `":"`) + `"}`)
  }

  shown
}

pub fn open_file(tab: BrowserTab, contents: Str) {
  tab.add_file("traced", "application/octet-stream", contents.bytes)
  tab.type(css("input[type=file]"), "traced")
}

pub fn open_line_a() -> BrowserTab {
  tab = open_at("My road")
  open_file(tab, line_string(line_a_points))
  tab
}

pub fn open_line_a_answered() -> BrowserTab {
  tab = open_line_a()
  tab.click("1. Kind")
  mark(tab, "Road", 0, 500)
  mark(tab, "Track", 500, 800)
  tab.click("2. Hidden")
  mark(tab, "Trees", 600, 700)
  tab.click("3. Surface")
  mark(tab, "Unpaved", 0, 800)
  tab.click("4. Water")
  mark(tab, "Ford", 200, 220)
  tab.click("Your labels")
  tab
}

// Downloads her line, and gives each piece as its coordinates and then its properties.
pub fn downloaded(tab: BrowserTab) -> List<Text> {
  tab.click("Your labels")
  earlier = tab.downloads().size
  tab.click("Download my line")

  // Only ten downloads begin in 1.2 s, and a test's clock stands still unless it waits.
  expect becomes_true(2s, () => tab.downloads().size == earlier + 1)
  file = json.parse(tab.downloads()[earlier].body)
  expect file.at("type").text() == "FeatureCollection"
  file.at("features").list(f: feature => {
    geometry = feature.at("geometry")
    expect feature.at("type").text() == "Feature" and geometry.at("type").text() == "LineString"
    "{geometry.at("coordinates").json()} {feature.at("properties").json()}"
  })
}

// The road in the brief, which turns into a track, crosses a stream and vanishes.
pub fn open_answered() -> BrowserTab {
  tab = open_at("Start labeling")
  mark(tab, "Road", 0, 300)
  mark(tab, "Track", 300, 800)
  tab.click("Go on")
  mark(tab, "Trees", 600, 700)
  mark(tab, "Cloud", 700, 800)
  tab.click("Go on")
  mark(tab, "Unpaved", 0, 800)
  tab.click("Go on")
  mark(tab, "Ford", 460, 480)
  tab.click("Go on")
  tab
}

// The keys that the page names beside the download.
pub fn named_keys(tab: BrowserTab) -> List<Text> {
  keys = tab.texts(css(".download code"))
  expect tab.has_text(css(".results"), "missing or changed") == not keys.is_empty()
  keys
}

// It starts northward near the top of its drawing, and then bends round to the south.
pub fn open_hooked_line() -> BrowserTab {
  tab = open_at("My road")
  tab.resize(1280, 800)
  open_file(tab, line_string("[[30,-2],[30,-1.999],[30.004,-1.999],[30.004,-2.004]]"))
  tab
}
