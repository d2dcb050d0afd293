import test_tabs { BrowserTab, css }
import ./steps { lane, mark, open_at, span }

with test_tabs

fn area() -> Text { css(".scene .drag-area") }

fn pixel(tab: BrowserTab, meter: Int) -> F64 { tab.bounding_box(area()).width * F64(meter) / 800.0 }

fn drag_and_hold(tab: BrowserTab, from: Int, to: Int) {
  tab.point_at(area(), pixel(tab, from), 50.0)
  tab.pointer_down()
  tab.point_at(area(), pixel(tab, to), 50.0)
}

test "a drag in either direction picks a span, and its mark lines up with the picture" {
  tab = open_at("4. Water")
  drag_and_hold(tab, 171, 139)
  tab.pointer_up()
  tab.point_at(area(), pixel(tab, 500), 50.0)
  expect span(tab) == "140 to 170"
  tab.click("Bridge")
  tab.click("Mark it")
  (bar, deck) = (tab.bounding_box("Bridge, 140–170 m"), tab.bounding_box(css(".picture .deck")))
  expect (bar.x - deck.x).abs() < 1.0 and (bar.width - deck.width).abs() < 1.0
}

test "a drag past the end stops there, and a click changes nothing" {
  tab = open_at("2. Hidden")
  drag_and_hold(tab, 600, 820)
  tab.pointer_up()
  drag_and_hold(tab, 100, 101)
  tab.pointer_up()
  expect span(tab) == "600 to 800"
}

test "Escape takes back a drag" {
  tab = open_at("1. Kind")
  drag_and_hold(tab, 100, 300)
  expect span(tab) == "100 to 300"
  tab.press("escape")
  tab.point_at(area(), pixel(tab, 400), 50.0)
  tab.pointer_up()
  expect span(tab) == "0 to 800"
}

test "a touch that's interrupted is taken back" {
  tab = open_at("1. Kind")
  tab.finger_down(area(), pixel(tab, 100), 50.0)
  tab.finger_move(area(), pixel(tab, 300), 50.0)
  expect span(tab) == "100 to 300"
  tab.cancel_touch()
  expect span(tab) == "0 to 800" and lane(tab, "way").is_empty()
}

test "the handles and the fields follow each other" {
  tab = open_at("1. Kind")
  tab.type("Stop handle", "360")
  expect span(tab) == "0 to 360"
  tab.type("Starts at", "120")
  expect tab.value("Start handle") == "120" and tab.value("Stop handle") == "360"
}

test "a drag that nearly meets an earlier mark leaves no sliver" {
  tab = open_at("1. Kind")
  mark(tab, "Road", 0, 358)
  drag_and_hold(tab, 364, 794)
  tab.pointer_up()
  expect span(tab) == "358 to 800"
}

test "a second finger doesn't move the drag" {
  tab = open_at("1. Kind")
  tab.finger_down(area(), pixel(tab, 100), 50.0)
  tab.finger_move(area(), pixel(tab, 300), 50.0)
  tab.finger_down(area(), pixel(tab, 500), 50.0, finger: 2)
  tab.finger_move(area(), pixel(tab, 600), 50.0, finger: 2)
  expect span(tab) == "100 to 300"
}
