import test_tabs { css }
import ./steps { mark, open_answered, open_at, stretches_on_screen, visit_stretches }

with test_tabs

test "the road is split where its labels change, and the hidden part has no surface" {
  tab = open_answered()
  expect stretches_on_screen(tab) == [
    "0–300 m highway=unclassified surface=unpaved",
    "300–460 m highway=track surface=unpaved",
    "460–480 m highway=track surface=unpaved ford=yes",
    "480–600 m highway=track surface=unpaved",
    "600–800 m highway=track fixme=not visible, line is a guess",
  ]
  expect tab.is_focused(css("h2", text: "5 stretches to label"))
  expect tab.is_visible("Split your line at 300 m, 460 m, 480 m and 600 m.")
  expect tab.texts(css(".extent small"))
    == ["300 m long", "160 m long", "20 m long", "120 m long", "200 m long"]
  expect tab.texts(css(".piece")) == ["1", "2", "3", "4", "5"]
  expect tab.texts(css(".piece.guessed")) == ["5"]
  expect tab.count(css(".cut")) == 4 and tab.count(css(".lane-surface .unseen")) == 1
}

test "the ford and the hidden part are asked about" {
  tab = open_answered()
  expect tab.texts(css(".local li")) == [
    "460–480 m Can vehicles use the ford after rain? In which months is it too deep?",
    "600–800 m I couldn’t see this part. Does the way go through, and what is its surface?",
  ]
}

test "each button copies what it says" {
  tab = open_answered()
  tab.click("Copy stretch 3")
  expect tab.copied() == "highway=track\nsurface=unpaved\nford=yes"
  tab.click("Copy all stretches")
  expect (tab.copied() else "").contains("Stretch 4: 480–600 m\nhighway=track\nsurface=unpaved\n\n")
  tab.click("Copy the questions")
  expect (tab.copied() else "").contains("toward the farm.\n\n1. At 460–480 m: Can vehicles")
}

test "a plain road is one stretch, with nothing to ask" {
  tab = open_at("1. Kind")
  mark(tab, "Street", 0, 800)
  tab.click("3. Surface")
  mark(tab, "Paved", 0, 800)
  expect visit_stretches(tab) == ["0–800 m highway=residential surface=paved"]
  expect tab.is_visible("You could see everything, so there’s nothing to ask.")
}

test "a stretch on the strip leads to its labels" {
  tab = open_answered()
  tab.click("1. Kind")
  tab.click("Stretch 4, 480–600 m")
  expect tab.is_focused(css("#stretch-4"))
}

test "a stretch of unknown kind or with a guessed crossing isn't shown as seen" {
  tab = open_at("1. Kind")
  mark(tab, "Track", 200, 800)
  tab.click("4. Water")
  mark(tab, "Guess", 400, 420)
  tab.click("Your labels")
  expect tab.texts(css(".piece")) == ["1", "2", "3", "4"]
  expect tab.texts(css(".piece.guessed")) == ["1", "3"]
  expect tab.texts(css(".stretch.guessed h3")) == ["0–200 m", "400–420 m"]
}

test "whatever hides a part, the strip and the labels agree that it has no surface" {
  tab = open_at("3. Surface")
  mark(tab, "Paved", 0, 800)
  tab.click("2. Hidden")
  mark(tab, each("Trees", "Cloud", "Shadow"), 0, 800)
  tab.click("Your labels")
  expect tab.texts(css(".lane-surface .unseen")) == ["Hidden, so no surface"]
  expect stretches_on_screen(tab) == ["0–800 m highway=road fixme=not visible, line is a guess"]
}

// README.md shows this example, so change the two together.
test "Mill Lane goes from what she types to the labels that she copies" {
  tab = open_at("My road")
  tab.type("Name", "Mill Lane")
  tab.type("Length in meters", "1200")
  tab.type("Landmark at the start", "the school")
  tab.type("Landmark at the end", "the mill")
  tab.click("Start labeling")
  mark(tab, "Road", 0, 500)
  mark(tab, "Track", 500, 1200)
  tab.click("Go on")
  mark(tab, "Trees", 900, 1200)
  tab.click("Go on")
  mark(tab, "Unpaved", 0, 1200)
  tab.click("Go on")
  mark(tab, "Ford", 640, 660)
  tab.click("Go on")
  tab.click("Copy all stretches")
  expect tab.copied() == """
    Labels for Mill Lane. Distances are from the school, going toward the mill.

    Stretch 1: 0–500 m
    highway=unclassified
    surface=unpaved

    Stretch 2: 500–640 m
    highway=track
    surface=unpaved

    Stretch 3: 640–660 m
    highway=track
    surface=unpaved
    ford=yes

    Stretch 4: 660–900 m
    highway=track
    surface=unpaved

    Stretch 5: 900–1,200 m
    highway=track
    fixme=not visible, line is a guess
    """
  tab.click("Copy the questions")
  expect tab.copied() == """
    Questions about Mill Lane. Distances are from the school, going toward the mill.

    1. At 640–660 m: Can vehicles use the ford after rain? In which months is it too deep?
    2. At 900–1,200 m: I couldn’t see this part. Does the way go through, and what is its surface?
    """
}
