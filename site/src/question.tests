// Marking an answer, and changing a mark. Going on and Clear are in ways_out.tests.
import test_tabs { css, wait }
import ./steps { fill_in, lane, mark, messages, open_answered, open_at, span }

with test_tabs

test "an answer shows in its lane, and the rest of the road is offered next" {
  tab = open_at("Start labeling")
  expect span(tab) == "0 to 800"
  mark(tab, "Road", 0, 360)
  expect span(tab) == "360 to 800"
  tab.click("Track")
  tab.click("Mark it")
  expect lane(tab, "way") == ["Road 0–360 m", "Track 360–800 m"]
  style = tab.attribute("Track, 360–800 m", "style") else ""
  expect style.contains("left: 45%") and style.contains("width: 55%")
}

test "the surface question doesn't offer a hidden part" {
  tab = open_at("2. Hidden")
  mark(tab, "Cloud", 0, 300)
  tab.click("Go on")
  expect span(tab) == "300 to 800"
}

test "an answer that isn't ready is explained, and isn't marked" {
  tab = open_at("4. Water")
  tab.click("Mark it")
  expect tab.is_visible("First pick what you see.")
  tab.click("Ford")
  expect tab.is_visible("Say where it starts and stops, in whole meters.")
  mark(tab, "Ford", 50, 50)
  expect tab.is_visible("It has to stop after it starts.")
  for (from, to) in [(790, 801), (-1, 10)] {
    mark(tab, "Ford", from, to)
    expect tab.is_visible("That runs off the end of the road.")
  }

  expect lane(tab, "water").is_empty()
}

test "a mark can be opened from any step, and moved without touching the others" {
  tab = open_answered()
  tab.click("Trees, 600–700 m")
  expect tab.is_checked(css("input[aria-label=Trees]")) and span(tab) == "600 to 700"
  fill_in(tab, "Shadow", 550, 650)
  tab.click("Save change")
  expect lane(tab, "sight") == ["Shadow 550–650 m", "Cloud 700–800 m"]
  expect lane(tab, "surface") == ["Unpaved 0–800 m"]
}

test "a mark that's opened and then left is kept" {
  tab = open_answered()
  tab.click("Ford, 460–480 m")
  tab.click("Cancel")
  mark(tab, "Bridge", 140, 170)
  tab.click("Ford, 460–480 m")
  tab.click("1. Kind")
  mark(tab, "Path", 700, 800)
  expect lane(tab, "water") == ["Bridge 140–170 m", "Ford 460–480 m"]
}

test "removing the ford joins the stretches on either side of it" {
  tab = open_answered()
  tab.click("Ford, 460–480 m")
  tab.click("Remove")
  expect lane(tab, "water").is_empty() and tab.is_visible("Stretch 2, 300–600 m")
}

test "after a part that she can't tell, the next part is offered" {
  tab = open_at("1. Kind")
  mark(tab, "Can’t tell", 0, 200)
  expect span(tab) == "200 to 800"
}

test "a double click on Mark it marks once and isn't scolded, but a later press is" {
  tab = open_at("4. Water")
  fill_in(tab, "Ford", 460, 480)
  tab.double_click("Mark it")
  expect lane(tab, "water") == ["Ford 460–480 m"] and messages(tab).is_empty()
  wait(5s)
  tab.click("Mark it")
  expect messages(tab) == ["First pick what you see."]
  tab.click("Undo")
  expect lane(tab, "water").is_empty()
}
