import test_tabs { css }
import ./steps { lane, mark, open_answered, open_at, stretches_on_screen }

with test_tabs

test "correcting the ford to a bridge leaves the other stretches as they were" {
  tab = open_answered()
  var expected = stretches_on_screen(tab)
  expected[2] = "460–480 m highway=track surface=paved bridge=yes layer=1"
  tab.click("Correct stretch 3")
  expect tab.value("Does it cross any water?") == "Ford" and tab.is_disabled("Save correction")
  tab.type("Does it cross any water?", "Bridge")
  tab.type("What is the surface?", "Paved")
  expect tab.texts(css(".preview p")) == [expected[2]]
  tab.click("Save correction")
  expect stretches_on_screen(tab) == expected
}

test "a stretch that's corrected to match its neighbor is joined to it" {
  tab = open_answered()
  tab.click("Correct stretch 2")
  tab.type("What kind of way is it?", "Road")
  tab.click("Save correction")
  expect tab.texts(css(".extent h3")) == ["0–460 m", "460–480 m", "480–600 m", "600–800 m"]
}

test "answers that vary along a joined stretch are kept" {
  tab = open_answered()
  tab.click("Correct stretch 5")
  tab.type("Does it vanish anywhere?", "Shadow")
  tab.type("Does it vanish anywhere?", "It varies, so leave it as it is")
  tab.type("What kind of way is it?", "Path")
  tab.type("What is the surface?", "Paved")
  tab.click("Save correction")
  expect lane(tab, "sight") == ["Trees 600–700 m", "Cloud 700–800 m"]
  expect stretches_on_screen(tab)[4] == "600–800 m highway=path fixme=not visible, line is a guess"
}

test "a correction that's abandoned changes nothing, and isn't carried to the next" {
  tab = open_answered()
  before = stretches_on_screen(tab)
  tab.click("Correct stretch 1")
  tab.type("What kind of way is it?", "Path")
  tab.press("escape")
  expect stretches_on_screen(tab) == before
  tab.click("Correct stretch 2")
  expect tab.value("What kind of way is it?") == "Track" and tab.is_disabled("Save correction")
}

test "she's told when another tab's change closes her correction" {
  tab = open_at("Your labels")
  tab.click("Correct stretch 1")
  tab.type("What kind of way is it?", "Path")
  mark(open_at("4. Water"), "Ford", 460, 480)
  expect tab.has_text(css("body"), "your correction of 0–800 m wasn’t saved")
}
