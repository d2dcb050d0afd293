import test_tabs { css }
import ./steps { lane, mark, open_at, stretches }

with test_tabs

test "the coach points at one miss after another, until none is left" {
  tab = open_at("4. Water")
  mark(tab, "Bridge", 135, 175)
  mark(tab, "Bridge", 460, 480)
  tab.click("Check my answers")
  expect tab.has_text(css(".coach"), "Look again at 460–480 m. The ruts widen")
  mark(tab, "Ford", 460, 480)
  tab.click("Show me")
  expect lane(tab, "water") == ["Bridge 135–175 m", "Ford 460–480 m", "Guess 650–670 m"]
  expect tab.is_visible("That’s how an experienced mapper would see it.")
}

test "there's no coach on her own road" {
  tab = open_at("My road")
  tab.click("1. Kind")
  expect tab.count(css(".coach")) == 0
}

test "the finished example has a bridge, a ford and a guess" {
  tab = open_at("See it finished")
  expect stretches(tab) == [
    "0–140 m highway=unclassified surface=paved",
    "140–170 m highway=unclassified surface=paved bridge=yes layer=1",
    "170–260 m highway=unclassified surface=paved",
    "260–360 m highway=unclassified surface=unpaved",
    "360–460 m highway=track surface=unpaved",
    "460–480 m highway=track surface=unpaved ford=yes",
    "480–580 m highway=track surface=unpaved",
    "580–650 m highway=track fixme=not visible, line is a guess",
    "650–670 m highway=track fixme=not visible, line and water crossing are guesses",
    "670–740 m highway=track fixme=not visible, line is a guess",
    "740–800 m highway=track surface=unpaved",
  ]
}

test "the finished example doesn't replace her answers without asking" {
  tab = open_at("1. Kind")
  mark(tab, "Path", 0, 100)
  tab.click("The road")
  tab.click("See it finished")
  tab.click("Cancel")
  expect lane(tab, "way") == ["Path 0–100 m"]
}
