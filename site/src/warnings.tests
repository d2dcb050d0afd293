// Where a warning is drawn.
import test_tabs { BrowserTab, css, wait }
import ./steps { fill_in, mark, open_at, open_hooked_line, scroll_to_top }

with test_tabs

// The window shows all of each warning, and none lies over another or over the question's controls.
fn expect_clear_of_question(tab: BrowserTab, warnings: Str, width: Int, height: Int) {
  wait(1s)
  controls = tab.bounding_boxes(css(".question :is(.choice, .input, button)"))
  boxes = tab.bounding_boxes(css(warnings))
  for box in boxes {
    expect box.x >= 0.0 and box.x + box.width <= F64(width)
    expect box.y >= 0.0 and box.y + box.height <= F64(height)
    expect controls.filter(control => control.overlaps(box)).is_empty()
    expect boxes.count(other => other.overlaps(box)) == 1
  }
}

test "the warning about her trees doesn't cover Go on" {
  set_time_limit(120s)
  (width, height) = each((1280, 800), (1366, 768))
  tab = open_at("2. Hidden")
  tab.resize(width, height)
  fill_in(tab, "Trees", 580, 740)
  tab.click("3. Surface")
  expect tab.is_visible("Trees, 580–740 m wasn’t marked.")
  expect_clear_of_question(tab, ".toast", width, height)
}

test "no kind of warning covers any question, wherever she has scrolled" {
  set_time_limit(120s)
  (width, height) = each((1280, 800), (1366, 768))
  tab = open_at("2. Hidden")
  tab.resize(width, height)

  // Stet gives its own notices, for a save that fails and for text that it takes away.
  tab.set_storage_full(true)
  mark(tab, "Cloud", 0, 100)
  tab.type("Starts at", "580 m")
  tab.click("Check my answers")
  for (choice, next) in [
    ("Trees", "1. Kind"), ("Track", "3. Surface"), ("Paved", "4. Water"), ("Ford", "2. Hidden"),
  ] {
    fill_in(tab, choice, 580, 740)
    tab.click(next)
    for distance in [1000.0, -1000.0] {
      tab.scroll_by(css("#step-heading"), 0.0, distance)
      expect_clear_of_question(tab, ".toast, #notices", width, height)
    }
  }

  expect tab.count(css(".toast")) == 4
  expect tab.has_text(css("#notices"), "couldn't be saved")
    and tab.has_text(css("#notices"), "580 m")
}

test "a warning covers the whole title, and no button" {
  set_time_limit(120s)
  tab = open_hooked_line()
  tab.resize(each(768, 1280, 1440, 1920), 800)
  tab.click("1. Kind")
  tab.paste("Starts at", "-1.99, 30")
  scroll_to_top(tab)
  wait(1s)
  (warning, title) = (tab.bounding_box(css(".toast")), tab.bounding_box(css("h1")))
  expect warning.x <= title.x and title.x + title.width <= warning.x + warning.width
  expect warning.y <= title.y and title.y + title.height <= warning.y + warning.height
  expect not tab.bounding_boxes(css("button:not(.toast *)")).any(button => button.overlaps(warning))
}

test "one of Stet's own notices covers none of the title" {
  set_time_limit(120s)
  tab = open_at("2. Hidden")
  tab.resize(each(768, 1440), 800)
  tab.set_storage_full(true)
  mark(tab, "Cloud", 0, 100)
  title = tab.bounding_box(css("h1"))
  expect tab.bounding_box(css("#notices")).x >= title.x + title.width
}
