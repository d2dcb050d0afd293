import test_tabs { BrowserTab, css }
import ./steps { fill_in, mark, open_answered, open_at }

with test_tabs

// Where each match is drawn, in meters along a road of this length.
fn drawn(tab: BrowserTab, selector: Str, length: F64) -> List<Text> {
  scene = tab.bounding_box(css(".scene"))
  tab.bounding_boxes(css(selector)).map(box => {
    edges = [box.x, box.x + box.width].map(x => (x - scene.x).abs() / scene.width * length)
    edges.map(edge => edge.to_fixed(0)).join("-")
  })
}

test "stretches, cuts, hidden parts and the selection are drawn at their distances" {
  set_time_limit(120s)
  tab = open_answered()
  expect drawn(tab, ".piece", 800.0) == ["0-300", "300-460", "460-480", "480-600", "600-800"]
  expect drawn(tab, ".cut", 800.0) == ["300-301", "460-461", "480-481", "600-601"]
  expect drawn(tab, ".unseen", 800.0) == ["600-800"]
  tab.click("4. Water")
  fill_in(tab, "Bridge", 140, 170)
  expect drawn(tab, ".selection", 800.0) == ["140-170"]
}

test "her sketch has the kind, the surface and the shadow that she marked" {
  set_time_limit(120s)
  tab = open_at("My road")
  tab.click("1. Kind")
  mark(tab, "Track", 0, 400)
  tab.click("3. Surface")
  mark(tab, "Unpaved", 0, 400)
  tab.click("2. Hidden")
  mark(tab, "Shadow", 700, 850)
  expect tab.count(css(".picture .way-track.surface-unpaved")) == 1
  expect tab.count(css(".picture .way-unsure.surface-unsure")) == 1
  expect drawn(tab, ".picture .gloom", 1000.0) == ["700-850"]
}
