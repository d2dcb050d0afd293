// Scrolling with a finger never changes the part that she picked.
import random
import test_tabs { BrowserTab, css, open_blank_tab }
import ./steps { fill_in, scroll_to_top, span }

with test_tabs

fn open_phone() -> BrowserTab {
  tab = open_blank_tab()
  tab.add_touch_screen()
  tab.resize(390, 664)
  tab.visit("/")
  tab
}

fn pick_trees() -> BrowserTab {
  tab = open_phone()
  tab.click("2. Hidden")
  fill_in(tab, "Trees", 580, 740)
  tab
}

fn track() -> Text { css(".handles") }

// How far a handle's middle is from the window's left. It's 8 pixels outside its distance.
fn handles_at(tab: BrowserTab, from: Int, to: Int) -> (F64, F64) {
  road = tab.bounding_box(css(".scene"))
  (road.x + road.width * F64(from) / 800.0 - 8.0, road.x + road.width * F64(to) / 800.0 + 8.0)
}

// With the page at its top, a finger lands on the target, `x` pixels from the window's left, and
// slides right and up. This gives whether the page scrolled.
fn swipe(tab: BrowserTab, target: Str, x: F64, right: F64, up: F64) -> Bool {
  scroll_to_top(tab)
  box = tab.bounding_box(target)
  tab.finger_down(target, x - box.x, box.height / 2.0)
  tab.finger_move(target, x - box.x + right, box.height / 2.0 - up)
  tab.finger_up()
  tab.bounding_box(target).y < box.y
}

test "a swipe up from the track or a handle leaves her trees where they were" {
  set_time_limit(120s)
  tab = pick_trees()
  (start, stop) = handles_at(tab, 580, 740)
  for x in [290.0, 60.0, start, stop] {
    expect swipe(tab, track(), x, 0.0, 150.0)
    expect span(tab) == "580 to 740"
  }

  expect not swipe(tab, track(), start, -80.0, 0.0)
  expect tab.value("Starts at").to_int() is some(from) and 380 <= from <= 390
  expect tab.value("Stops at") == "740"
  tab.click("Clear")
  tab.click("1. Kind")
  expect span(tab) == "0 to 800"
  expect swipe(tab, track(), 290.0, 0.0, 150.0)
  expect span(tab) == "0 to 800"
}

type DraftKind = blank | offered | picked | stray_text | opened_mark

fn begin(kind: DraftKind) -> BrowserTab {
  tab = open_phone()
  tab.click(if kind == :offered { "1. Kind" } else { "2. Hidden" })
  if kind is :picked | :stray_text | :opened_mark { fill_in(tab, "Trees", 580, 740) }
  if kind == :stray_text { tab.type("Starts at", "580.5") }
  if kind == :opened_mark {
    tab.click("Mark it")
    tab.click("Trees, 580–740 m")
  }

  tab
}

// Her distances, wherever they show, and the buttons that depend on them.
fn picked(tab: BrowserTab) -> List<Text> {
  ["Starts at", "Stops at", "Start handle", "Stop handle"].map(field => tab.value(field))
    + tab.texts(css(".selection, .where button"))
}

test "no swipe that scrolls changes what she has filled in, wherever on the strip it begins" {
  set_time_limit(120s)
  tab = begin(each(DraftKind.all))
  before = picked(tab)
  var rng = random.new(before.join("").size)
  for target in [css(".scene"), track(), css(".ruler"), css(".lane.asked"), css(".lane.outcome")] {
    // At 45° or more from upright, a swipe is a drag.
    for right in [0.0, F64(rng.below(157) - 78), -78.0, 78.0] {
      expect swipe(tab, target, F64(95 + rng.below(200)), right, 80.0)
      expect picked(tab) == before
    }
  }

  // The handles still work afterward, without a finger.
  tab.type("Stop handle", "790")
  expect tab.value("Stops at") == "790"
}

test "a finger that lands on the strip while the page is scrolling changes nothing" {
  set_time_limit(120s)
  tab = pick_trees()
  before = picked(tab)
  scroll_to_top(tab)
  tab.finger_down(css(".legend"), 200.0, 5.0)
  tab.finger_move(css(".legend"), 200.0, -45.0)
  tab.finger_down(each(css(".scene"), track(), css(".lane.asked")), 90.0, 10.0, finger: 2)
  tab.finger_up(finger: 2)
  tab.finger_up()
  expect picked(tab) == before
}

test "a finger still moves a handle by a tap on the track, or by a slide of a few pixels" {
  set_time_limit(120s)
  tab = pick_trees()
  (start, _) = handles_at(tab, 580, 740)
  expect swipe(tab, track(), 60.0, 0.0, 150.0)
  expect not swipe(tab, track(), start - 100.0, each(0.0, 6.0), 0.0)
  expect tab.value("Starts at").to_int() is some(from) and 330 <= from <= 355
  expect tab.value("Start handle") == tab.value("Starts at") and tab.value("Stops at") == "740"
}

test "a finger that wavers sideways before it scrolls, or is interrupted, is taken back" {
  set_time_limit(120s)
  tab = pick_trees()
  before = picked(tab)
  target = each(css(".scene"), track())
  scroll_to_top(tab)
  top = tab.bounding_box(target).y
  tab.finger_down(target, 100.0, 12.0)
  tab.finger_move(target, 108.0, 12.0)
  tab.finger_move(target, 108.0, -140.0)
  tab.finger_up()
  expect tab.bounding_box(target).y < top and picked(tab) == before

  tab.finger_down(target, 100.0, 12.0)
  tab.finger_move(target, 160.0, 12.0)
  expect picked(tab) != before
  tab.cancel_touch()
  expect picked(tab) == before
}

test "a tap by a second finger is taken back if the first is then interrupted" {
  set_time_limit(120s)
  tab = pick_trees()
  before = picked(tab)
  tab.finger_down(track(), 100.0, 12.0)
  tab.finger_down(track(), 140.0, 12.0, finger: 2)
  tab.finger_up(finger: 2)
  expect picked(tab) != before
  tab.cancel_touch()
  expect picked(tab) == before
}
