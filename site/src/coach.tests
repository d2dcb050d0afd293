import test_tabs { css }
import ./steps { lane, mark, open_at, stretches_on_screen }

with test_tabs

test "the coach points at one miss after another, until none is left" {
  tab = open_at("4. Water")
  mark(tab, "Bridge", 135, 175)
  mark(tab, "Bridge", 460, 480)
  tab.click("Check my answers")
  expect tab.has_text(css(".coach"), "Look again at 460–480 m. The ruts widen")
  mark(tab, "Ford", 460, 480)
  tab.click("Show me")
  expect lane(tab, "water") == ["Bridge 135–175 m", "Ford 460–480 m", "Guess 650–670 m"]
  expect tab.is_visible("That’s how an experienced mapper would see it.")
}

test "there's no coach on her own road" {
  tab = open_at("My road")
  tab.click("1. Kind")
  expect tab.count(css(".coach")) == 0
}

test "the finished example has a bridge, a ford and a guess" {
  tab = open_at("See it finished")
  expect stretches_on_screen(tab) == [
    "0–140 m highway=unclassified surface=paved",
    "140–170 m highway=unclassified surface=paved bridge=yes layer=1",
    "170–260 m highway=unclassified surface=paved",
    "260–360 m highway=unclassified surface=unpaved",
    "360–460 m highway=track surface=unpaved",
    "460–480 m highway=track surface=unpaved ford=yes",
    "480–580 m highway=track surface=unpaved",
    "580–650 m highway=track fixme=not visible, line is a guess",
    "650–670 m highway=track fixme=not visible, line and water crossing are guesses",
    "670–740 m highway=track fixme=not visible, line is a guess",
    "740–800 m highway=track surface=unpaved",
  ]
}

test "the finished example doesn't replace her answers without asking" {
  tab = open_at("1. Kind")
  mark(tab, "Path", 0, 100)
  if each(false, true) { tab.reload() }
  tab.click("The road")
  tab.click("See it finished")
  tab.click("Cancel")
  expect lane(tab, "way") == ["Path 0–100 m"]
  tab.click("See it finished")
  tab.click("Replace them")
  expect lane(tab, "way") == ["Road 0–360 m", "Track 360–800 m"]
}

test "each hint describes the part that it points at" {
  (step, wrong, from, to, advice) = each(
    ("1. Kind", "Path", 0, 360, "0–360 m. All of that part is wide and even"),
    ("1. Kind", "Path", 360, 800, "360–800 m. All of that part is two ruts"),
    ("2. Hidden", "Cloud", 0, 100, "0–580 m. You can follow the way"),
    ("2. Hidden", "Cloud", 580, 740, "580–740 m. The ruts go under a canopy"),
    ("3. Surface", "Unpaved", 0, 260, "0–260 m. It’s an even gray"),
    ("3. Surface", "Paved", 260, 580, "260–580 m. It’s the color of the soil"),
    ("4. Water", "Ford", 140, 170, "140–170 m. There’s a straight deck"),
    ("4. Water", "Ford", 300, 320, "170–460 m. No stream meets the road"),
    ("4. Water", "Bridge", 650, 670, "650–670 m. A stream goes into the trees"),
  )
  tab = open_at("See it finished")
  tab.click(step)
  mark(tab, wrong, from, to)
  tab.click("Check my answers")
  expect tab.has_text(css(".coach"), "Look again at {advice}")
}
