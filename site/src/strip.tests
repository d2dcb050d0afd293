import test_tabs { BrowserTab, css }
import ./rules/helpers { line_string }
import ./steps { fill_in, mark, open_answered, open_at, open_file, open_own_road, span }

with test_tabs

// Where each match is drawn, in meters along a road of this length.
fn drawn(tab: BrowserTab, selector: Str, length: F64) -> List<Text> {
  scene = tab.bounding_box(css(".scene"))
  tab.bounding_boxes(css(selector)).map(box => {
    edges = [box.x, box.x + box.width].map(x => (x - scene.x).abs() / scene.width * length)
    edges.map(edge => edge.to_fixed(0)).join("-")
  })
}

test "stretches, cuts, hidden parts and the selection are drawn at their distances" {
  set_time_limit(120s)
  tab = open_answered()
  expect drawn(tab, ".piece", 800.0) == ["0-300", "300-460", "460-480", "480-600", "600-800"]
  expect drawn(tab, ".cut", 800.0) == ["300-301", "460-461", "480-481", "600-601"]
  expect drawn(tab, ".unseen", 800.0) == ["600-800"]
  tab.click("4. Water")
  fill_in(tab, "Bridge", 140, 170)
  expect drawn(tab, ".selection", 800.0) == ["140-170"]
}

test "her sketch has the kind, the surface and the shadow that she marked" {
  set_time_limit(120s)
  tab = open_at("My road")
  tab.click("1. Kind")
  mark(tab, "Track", 0, 400)
  tab.click("3. Surface")
  mark(tab, "Unpaved", 0, 400)
  tab.click("2. Hidden")
  mark(tab, "Shadow", 700, 850)
  expect tab.count(css(".picture .way-track.surface-unpaved")) == 1
  expect tab.count(css(".picture .way-unsure.surface-unsure")) == 1
  expect drawn(tab, ".picture .gloom", 1000.0) == ["700-850"]
}

fn press_beside_middle(tab: BrowserTab, target: Str, pixels: F64) {
  box = tab.bounding_box(target)
  tab.point_at(target, box.width / 2.0 + pixels, box.height / 2.0)
  tab.pointer_down()
  tab.pointer_up()
}

test "a 12 m bridge in 6,200 m can be pressed 5 pixels to either side of its middle" {
  set_time_limit(120s)
  tab = open_own_road(6200)
  tab.resize(1280, 800)
  tab.click("4. Water")
  mark(tab, "Bridge", 1490, 1502)
  for selector in [".mark", ".piece:nth-child(2)"] {
    expect drawn(tab, selector, 6200.0) == ["1458-1534"]
  }

  pixels = each(-5.0, 5.0)
  press_beside_middle(tab, "Bridge, 1,490–1,502 m", pixels)
  expect tab.is_visible("Save change") and span(tab) == "1490 to 1502"
  press_beside_middle(tab, "Stretch 2, 1,490–1,502 m", pixels)
  expect tab.is_focused(css("#stretch-2"))
}

test "in any window, thin bars at the ends and side by side get 12 pixels, and none is covered" {
  set_time_limit(120s)
  tab = open_own_road(6200)
  if each(false, true) { open_file(tab, line_string("[[0,0],[0.055758,0]]")) }
  tab.click("4. Water")
  for (choice, from, to) in [
    ("Ford", 0, 5), ("Bridge", 1490, 1502), ("Ford", 1502, 1510), ("Guess", 6199, 6200),
  ] {
    mark(tab, choice, from, to)
  }

  for width in [320, 640, 641, 899, 900, 1280, 1920] {
    tab.resize(width, 800)
    for selector in [".mark", ".piece"] {
      boxes = tab.bounding_boxes(css(selector))
      expect boxes.all(box => box.width >= 12.0) and boxes.count(box => box.width < 16.0) == 4
      for i in 1..boxes.size {
        expect boxes[i - 1].x + boxes[i - 1].width < boxes[i].x + 0.1
      }
    }
  }
}
