import test_tabs { BrowserTab, css }
import ../rules/helpers { line_string }
import ../steps {
  fill_in, open_at, open_file, open_hooked_line, open_line_a, open_line_a_answered, scroll_to_top,
}

with test_tabs

fn drawn(tab: BrowserTab, selector: Str) -> List<Text> {
  if tab.count(css(".shape {selector}")) == 0 { return [] }
  [tab.attribute(css(".shape {selector}"), "points") else ""]
}

// Line A's 500 m to the east fill the 192 units between the margins, so a meter is 0.384 units.
test "line A goes five parts to the right from its start, and then three parts up" {
  tab = open_line_a()
  expect drawn(tab, ".part") == ["34.0,207.6 226.0,207.6 226.0,92.4"]
  start = ["cx", "cy"].map(name => tab.attribute(css(".shape .start"), name)?.to_float())
  expect start.map(it => it?.to_fixed(1) else "") == ["34.0", "207.6"]
  tab.click("Remove my line")
  expect tab.count(css(".shape")) == 0
}

test "far from the equator a square is still square, and a straight line still fits" {
  tab = open_at("My road")
  (points, expected) = each(
    ("[[10,59.9995],[10.002,59.9995],[10.002,60.0005]]", "34.0,246.0 226.0,246.0 226.0,54.0"),
    ("[[10,60],[10,59.9]]", "130.0,34.0 130.0,266.0"),
    ("[[10,60],[9.9,60]]", "226.0,150.0 34.0,150.0"),
  )
  open_file(tab, line_string(points))
  expect drawn(tab, ".part") == [expected]
}

test "the shape shows her stretches, which one is a guess, and the part that she's picking" {
  tab = open_line_a_answered()
  expect tab.count(css(".shape .part")) == 6 and tab.count(css(".shape .joint")) == 5
  expect drawn(tab, ".guessed") == ["226.0,169.3 226.0,130.9"]
  expect drawn(tab, ".picked").is_empty()
  tab.click("4. Water")
  fill_in(tab, "Bridge", 400, 600)
  expect drawn(tab, ".picked") == ["187.6,207.6 226.0,207.6 226.0,169.3"]

  // Undo takes the line away from under the part that's picked.
  for _ in 0..6 { tab.click("Undo") }
  expect tab.count(css(".shape")) == 0 and tab.texts(css(".ends b")) == ["0 m", "1,000 m"]
}

test "Mark it and the whole line stay in view at 1280 by 800, and a phone fits them too" {
  set_time_limit(120s)
  tab = open_line_a_answered()
  tab.resize(1280, 800)
  for step in ["1. Kind", "2. Hidden", "3. Surface", "4. Water"] {
    tab.click(step)
    scroll_to_top(tab)
    expect tab.bounding_box(css("h1")).y > 0.0
    for box in [tab.bounding_box("Mark it"), tab.bounding_box(css(".shape"))] {
      expect box.y + box.height <= 800.0 and box.x + box.width <= 1280.0
    }
  }

  tab.resize(360, 740)
  for step in ["The road", "4. Water", "Your labels"] {
    tab.click(step)
    expect not tab.overflows_horizontally(css("html"))
  }
}

test "the word Start is beside the start of a line that sets out toward the edge, and off it" {
  set_time_limit(120s)
  tab = open_hooked_line()
  tab.click("1. Kind")
  (word, dot) = (tab.bounding_box(css(".start-word")), tab.bounding_box(css(".shape .start")))
  expect tab.texts(css(".start-word")) == ["Start"] and tab.count(css(".shape .picked")) == 1

  // The line goes straight up from the dot, and comes back down far to its right.
  expect dot.y + dot.height < word.y < dot.y + dot.height + 15.0
  expect word.x < dot.x and dot.x + dot.width < word.x + word.width
}
