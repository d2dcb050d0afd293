import json
import test_tabs { css, open_tab }
import ./rules/road { Road }
import ./rules/survey { Mark, Survey }
import ./steps { mark, open_at, open_line_a_answered }

with test_tabs

test "every step fits a phone" {
  set_time_limit(120s)
  tab = open_at("See it finished")
  tab.resize(360, 740)
  for step in ["Your labels", "4. Water", "The road"] {
    tab.click(step)
    for part in ["html", ".steps", "[role=tablist]"] {
      expect not tab.overflows_horizontally(css(part))
    }
  }
}

test "random clicking and typing breaks nothing" {
  set_time_limit(120s)
  tab = open_tab("/")
  tab.click(each("See it finished", "My road"))
  tab.run_random_steps(60)
}

test "random clicking and typing breaks nothing with her line open" {
  set_time_limit(120s)
  open_line_a_answered().run_random_steps(60)
}

test "the longest road, with two hundred stretches, loads and takes a mark" {
  set_time_limit(120s)
  var long = Survey(100_000)
  for i in 0..100 {
    long.add(Mark { from: i * 1000, to: i * 1000 + 10, value: :water(:ford) })
  }

  tab = open_at("My road")
  tab.store(:unsent, "own-road", json.encode(Road { survey: long }))
  tab.reload()
  tab.click("1. Kind")
  mark(tab, "Track", 99_999, 100_000)
  expect tab.is_visible("Stretch 201, 99,999–100,000 m")
}

test "after a reload from far down a long step, a button can be scrolled to and pressed" {
  tab = open_at("My road")
  tab.click("Your labels")
  tab.scroll_by(css("#step-heading"), 0.0, 500.0)
  tab.reload()
  expect tab.bounding_box("Practice road").y < 0.0
  tab.click("Practice road")
  expect tab.is_visible("See it finished")
}
