import test_tabs { css, open_tab }
import ./steps { lane, mark, open_answered, open_at, span, stretches }

with test_tabs

test "answers are still there after a reload" {
  tab = open_answered()
  before = stretches(tab)
  tab.reload()
  tab.click("Your labels")
  expect stretches(tab) == before and before.size == 5
}

test "a mark can be undone and redone, by button or by key" {
  tab = open_at("1. Kind")
  expect tab.is_disabled("Undo")
  mark(tab, "Road", 0, 800)
  mark(tab, "Path", 100, 800)
  mark(tab, "Path", 100, 800)
  tab.click("Undo")
  expect lane(tab, "way") == ["Road 0–800 m"]
  tab.click("Redo")
  expect lane(tab, "way") == ["Road 0–100 m", "Path 100–800 m"]
  tab.press("ctrl+z")
  expect lane(tab, "way") == ["Road 0–800 m"]
}

test "undoing closes a mark that was open" {
  tab = open_answered()
  tab.click("Ford, 460–480 m")
  tab.click("Undo")
  expect tab.is_visible("Mark it") and span(tab) == " to "
}

test "two tabs add to the same road, and neither can undo the other's work" {
  (first, second) = (open_at("1. Kind"), open_at("1. Kind"))
  mark(first, "Road", 0, 300)
  mark(second, "Track", 300, 800)
  expect lane(first, "way") == ["Road 0–300 m", "Track 300–800 m"]
  expect first.is_disabled("Undo")
}

test "a correction is closed when another tab changes the road" {
  first = open_answered()
  first.click("Correct stretch 1")
  expect first.is_visible("Correct 0–300 m")
  mark(open_at("1. Kind"), "Path", 100, 200)
  expect first.count(css("dialog")) == 0
}

test "a saved road with a gap in it isn't used" {
  tab = open_answered()
  text = tab.stored(:local, "practice-road") else ""
  expect text.contains(`"from":300`)
  tab.store(:local, "practice-road", text.replace(`"from":300`, `"from":310`))
  expect stretches(tab)[1] == "300–460 m highway=track surface=unpaved"
  tab.reload()
  tab.click("Your labels")
  expect stretches(tab) == ["0–800 m highway=road"]
  expect tab.is_visible("What was saved for this road couldn’t be read, so it isn’t being used.")
}
