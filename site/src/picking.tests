import test_tabs { BrowserTab, css }
import ./steps { lane, mark, messages, open_at, open_own_road, span }

with test_tabs

fn area() -> Text { css(".scene .drag-area") }

fn pixel(tab: BrowserTab, meter: Int, length: Int = 800) -> F64 {
  tab.bounding_box(area()).width * F64(meter) / F64(length)
}

fn drag_and_hold(tab: BrowserTab, from: Int, to: Int, length: Int = 800) {
  tab.point_at(area(), pixel(tab, from, length), 50.0)
  tab.pointer_down()
  tab.point_at(area(), pixel(tab, to, length), 50.0)
}

// A distance that's dragged can be out by the meters in one pixel.
fn expect_span_near(tab: BrowserTab, from: Int, to: Int, slack: Int) {
  for (field, meter) in [("Starts at", from), ("Stops at", to)] {
    expect tab.value(field).to_int() is some(picked) and (picked - meter).abs() <= slack
  }
}

test "a drag in either direction picks a span, and its mark lines up with the picture" {
  tab = open_at("4. Water")
  drag_and_hold(tab, 171, 139)
  tab.pointer_up()
  tab.point_at(area(), pixel(tab, 500), 50.0)
  expect span(tab) == "140 to 170"
  tab.click("Bridge")
  tab.click("Mark it")
  (bar, deck) = (tab.bounding_box("Bridge, 140–170 m"), tab.bounding_box(css(".picture .deck")))
  expect (bar.x - deck.x).abs() < 1.0 and (bar.width - deck.width).abs() < 1.0
}

test "a drag past the end stops there, and a click changes nothing" {
  tab = open_at("2. Hidden")
  drag_and_hold(tab, 600, 820)
  tab.pointer_up()
  drag_and_hold(tab, 100, 101)
  tab.pointer_up()
  expect span(tab) == "600 to 800"
}

test "Escape takes back a drag" {
  tab = open_at("1. Kind")
  drag_and_hold(tab, 100, 300)
  expect span(tab) == "100 to 300"
  tab.press("escape")
  tab.point_at(area(), pixel(tab, 400), 50.0)
  tab.pointer_up()
  expect span(tab) == "0 to 800"
}

test "a touch that's interrupted is taken back" {
  tab = open_at("1. Kind")
  tab.finger_down(area(), pixel(tab, 100), 50.0)
  tab.finger_move(area(), pixel(tab, 300), 50.0)
  expect span(tab) == "100 to 300"
  tab.cancel_touch()
  expect span(tab) == "0 to 800" and lane(tab, "way").is_empty()
}

test "the handles and the fields follow each other" {
  tab = open_at("1. Kind")
  tab.type("Stop handle", "360")
  expect span(tab) == "0 to 360"
  tab.type("Starts at", "120")
  expect tab.value("Start handle") == "120" and tab.value("Stop handle") == "360"
}

test "a drag that nearly meets an earlier mark leaves no sliver" {
  tab = open_at("1. Kind")
  mark(tab, "Road", 0, 358)
  drag_and_hold(tab, 364, 794)
  tab.pointer_up()
  expect span(tab) == "358 to 800"
}

test "a second finger doesn't move the drag" {
  tab = open_at("1. Kind")
  tab.finger_down(area(), pixel(tab, 100), 50.0)
  tab.finger_move(area(), pixel(tab, 300), 50.0)
  tab.finger_down(area(), pixel(tab, 500), 50.0, finger: 2)
  tab.finger_move(area(), pixel(tab, 600), 50.0, finger: 2)
  expect span(tab) == "100 to 300"
}

test "a short drag across an earlier edge picks a bridge, and a longer one is still rounded" {
  set_time_limit(120s)
  tab = open_own_road(2400)
  tab.resize(1280, 800)
  tab.click("1. Kind")
  mark(tab, "Road", 0, 1200)
  mark(tab, "Track", 1200, 2400)
  tab.click("4. Water")
  (pressed, released) = each((1190, 1210), (1210, 1190))
  drag_and_hold(tab, pressed, released, length: 2400)
  tab.pointer_up()
  expect_span_near(tab, 1190, 1210, 3)
  tab.click("Bridge")
  tab.click("Mark it")
  expect lane(tab, "water").size == 1 and messages(tab).is_empty()
  drag_and_hold(tab, 600, 620, length: 2400)
  tab.pointer_up()
  expect span(tab) == "600 to 625"
}

test "a short drag across a round number picks a part" {
  set_time_limit(120s)
  tab = open_own_road(6200)
  tab.resize(1280, 800)
  tab.click("4. Water")
  drag_and_hold(tab, 1480, 1520, length: 6200)
  tab.pointer_up()
  expect_span_near(tab, 1480, 1520, 6)
}

test "a short drag anywhere on a road of 1 m picks all of it" {
  set_time_limit(120s)
  tab = open_own_road(1)
  tab.click("4. Water")
  x = (tab.bounding_box(area()).width - 14.0) * each(0.0, 0.3, 0.5, 1.0) + 2.0
  tab.point_at(area(), x, 50.0)
  tab.pointer_down()
  tab.point_at(area(), x + 10.0, 50.0)
  tab.pointer_up()
  expect span(tab) == "0 to 1"
}

test "a handle that's dragged into the other stops a meter short of it" {
  tab = open_at("4. Water")
  tab.type("Starts at", "460")
  tab.type("Stops at", "480")

  // The handles stick out by 16 pixels, and each one's middle is 8 pixels outside its distance.
  (grabbed, past, expected) =
    each((pixel(tab, 460) + 8.0, 700, "479 to 480"), (pixel(tab, 480) + 24.0, 200, "460 to 461"))
  y = tab.bounding_box(css(".handles")).height / 2.0
  tab.point_at(css(".handles"), grabbed, y)
  tab.pointer_down()
  for meter in [past, past + 50] { tab.point_at(css(".handles"), pixel(tab, meter), y) }
  tab.pointer_up()
  expect span(tab) == expected
  expect "{tab.value("Start handle")} to {tab.value("Stop handle")}" == expected
}

test "a drag along a lane picks a span, and the arrow keys then move each handle by a meter" {
  set_time_limit(120s)
  tab = open_at("4. Water")
  water = css(".lane-water .drag-area")
  tab.point_at(water, pixel(tab, 460), 5.0)
  tab.pointer_down()
  tab.point_at(water, pixel(tab, 480), 5.0)
  tab.pointer_up()
  expect span(tab) == "460 to 480"
  tab.press_in("Stop handle", "left")
  expect span(tab) == "460 to 479"
  for _ in 0..30 { tab.press_in("Start handle", "right") }
  expect span(tab) == "478 to 479"
}
