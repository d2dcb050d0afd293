import test_tabs { css }
import ./steps { confirm_start_over, lane, mark, open_at, span }

with test_tabs

test "her own road has her length and her landmarks" {
  tab = open_at("My road")
  tab.type("Name", "Ridge Road")
  tab.type("Length in meters", "2400")
  tab.type("Landmark at the start", "the clinic")
  tab.type("Landmark at the end", "the well")
  tab.click("Start labeling")
  expect span(tab) == "0 to 2400"
  expect tab.texts(css(".ends span")) == ["0 m the clinic", "the well 2,400 m"]
  tab.reload()
  tab.click("Your labels")
  tab.click("Copy the questions")
  expect (tab.copied() else "").starts_with(
    "Questions about Ridge Road. Distances are from the clinic, going toward the well."
  )
}

test "her sketch is drawn from her answers" {
  tab = open_at("My road")
  tab.click("4. Water")
  expect tab.count(css(".picture .crossing")) == 0
  mark(tab, "Bridge", 240, 260)
  expect (tab.attribute(css(".picture .bridge"), "transform") else "").starts_with("translate(300 ")
}

test "shortening the road says what it dropped, and can be undone" {
  tab = open_at("My road")
  tab.click("1. Kind")
  mark(tab, "Track", 200, 900)
  tab.click("The road")
  tab.type("Length in meters", "900")
  tab.press("tab")
  expect tab.count(css(".toast")) == 0
  tab.type("Length in meters", "500")
  tab.press("tab")
  expect lane(tab, "way") == ["Track 200–500 m"]
  expect tab.has_text(css(".toast"), "Your answers past 500 m were dropped.")
  tab.click("Undo")
  expect lane(tab, "way") == ["Track 200–900 m"] and tab.value("Length in meters") == "900"
}

test "a length that makes no sense is turned down" {
  tab = open_at("My road")
  tab.type("Length in meters", each("0", "-5", "far", "", "100001"))
  tab.press("enter")
  expect tab.texts(css(".ends b")) == ["0 m", "1,000 m"]
  expect tab.is_visible("Which road did you trace?")
}

test "each road keeps its own answers and its own undo" {
  tab = open_at("1. Kind")
  mark(tab, "Road", 0, 300)
  tab.click("Road, 0–300 m")
  tab.click("My road")
  expect lane(tab, "way").is_empty() and tab.is_disabled("Undo")
  tab.click("1. Kind")
  mark(tab, "Path", 0, 1000)
  tab.click("Practice road")
  expect lane(tab, "way") == ["Road 0–300 m"]
  tab.click("Undo")
  tab.click("My road")
  expect lane(tab, "way") == ["Path 0–1,000 m"]
}

test "starting over asks first" {
  tab = open_at("1. Kind")
  mark(tab, "Road", 0, 300)
  tab.click("Start over")
  tab.click("Cancel")
  expect lane(tab, "way") == ["Road 0–300 m"]
  confirm_start_over(tab)
  expect lane(tab, "way").is_empty() and tab.is_visible("Start labeling")
}

test "starting her own road over leaves the practice road, and can be undone" {
  tab = open_at("1. Kind")
  mark(tab, "Road", 0, 300)
  tab.click("My road")
  tab.type("Landmark at the start", "the clinic")
  tab.click("1. Kind")
  mark(tab, "Path", 0, 100)
  confirm_start_over(tab)
  expect tab.texts(css(".ends span")) == ["0 m the start", "the end 1,000 m"]
  expect lane(tab, "way").is_empty() and tab.is_disabled("Start over")
  tab.click("Undo")
  expect lane(tab, "way") == ["Path 0–100 m"] and tab.value("Landmark at the start") == "the clinic"
  tab.click("Practice road")
  expect lane(tab, "way") == ["Road 0–300 m"]
}

test "a length that's turned down isn't dropped without a word when she goes on by a tab" {
  tab = open_at("My road")
  tab.type("Length in meters", "2400.5")
  tab.click("1. Kind")
  expect tab.has_text(css("body"), "The length is still 1,000 m.")
}

test "however she leaves the length, either it's used or she's told that it isn't" {
  set_time_limit(120s)
  tab = open_at("My road")
  typed = each("2,400", "2.4 km", "", "100001")
  tab.type("Length in meters", typed)
  match each("enter", "tab", "Start labeling", "Your labels", "Practice road") {
    "enter" => tab.press("enter")
    "tab" => tab.press("tab")
    button => tab.click(button)
  }

  tab.click("My road")
  is_whole_meters = typed == "2,400"
  expect tab.texts(css(".ends b"))[1] == if is_whole_meters { "2,400 m" } else { "1,000 m" }
  expect tab.count(css(".toast"), showing: "The length is still 1,000 m.")
    == Int(not is_whole_meters)
}

test "a reload doesn't lose the name that she's typing without asking" {
  tab = open_at("My road")
  tab.type("Name", "Mill Lane")
  tab.reload()
  expect tab.value("Name") == "Mill Lane" or tab.browser_messages() == ["Leave site?"]
}
