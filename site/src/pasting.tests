// Pasting a place for a distance.
import test_tabs { BrowserTab, css, wait }
import ./steps { lane, messages, open_at, open_line_a, span }

with test_tabs

fn open_pasted() -> BrowserTab {
  tab = open_line_a()
  tab.click("2. Hidden")
  tab.paste("Starts at", "-1.9501, 30.0618")
  tab.paste("Stops at", "-1.9491, 30.0646")
  tab
}

test "a pasted place fills in its distance, and can be marked" {
  tab = open_pasted()
  expect span(tab) == "200 to 600" and messages(tab).is_empty()
  tab.click("Trees")
  tab.click("Mark it")
  expect lane(tab, "sight") == ["Trees 200–600 m"]
}

test "a place that's too far from her line is refused, and changes nothing" {
  tab = open_pasted()
  tab.paste(each("Starts at", "Stops at"), "-1.951, 30.0618")
  expect tab.has_text(css(".toast"), "That place is too far from your line.")
  expect span(tab) == "200 to 600"
}

test "a place takes the place of text that isn't a number, and a distance can still be pasted" {
  tab = open_line_a()
  tab.click("2. Hidden")
  tab.paste("Stops at", "600")
  tab.type("Starts at", "200 m")
  tab.paste("Starts at", "-1.9501, 30.0618")
  wait(200ms)
  expect span(tab) == "200 to 600" and messages(tab).is_empty()
}

test "with no line, a place is just text that isn't a number" {
  tab = open_at("2. Hidden")
  tab.paste("Starts at", "-1.9501, 30.0618")
  expect tab.value("Starts at") == "-1.9501, 30.0618" and tab.count(css(".toast")) == 0
}
