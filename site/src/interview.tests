import test_tabs { BrowserTab, css, wait }
import ./steps { confirm_start_over, fill_in, lane, mark, open_at, span }

with test_tabs

// She has filled in Trees for 580–740 m, and each kind of button on the page can be pressed.
fn open_filled_in() -> BrowserTab {
  tab = open_at("2. Hidden")
  mark(tab, "Cloud", 0, 100)
  mark(tab, "Shadow", 0, 100)
  tab.click("Undo")
  tab.click("Check my answers")
  fill_in(tab, "Trees", 580, 740)
  tab
}

const buttons: List<Text> = [
  "Practice road", "My road", "Labeling guide", "Start over", "Undo", "Redo", "Cloud, 0–100 m",
  "Stretch 1, 0–100 m", "Stretch 2, 100–800 m", "The road", "1. Kind", "2. Hidden", "3. Surface",
  "4. Water", "Your labels", "Mark it", "Mark it and go on", "Show me",
]

// Her answer is still being filled in, or else it has been marked or she has been told that it
// wasn't.
fn expect_accounted_for(tab: BrowserTab) {
  is_kept = tab.count(css("input[aria-label=Trees]")) == 1
    and tab.is_checked(css("input[aria-label=Trees]"))
    and span(tab) == "580 to 740"
  is_marked = lane(tab, "sight").has("Trees 580–740 m")
  is_reported =
    tab.texts(css(".toast")).any(text => text.contains("Trees, 580–740 m wasn’t marked"))
  expect is_kept != (is_marked or is_reported)
}

test "no button drops an answer that she has filled in without a word" {
  set_time_limit(120s)
  tab = open_filled_in()

  // A button that's added to the page has to be added to the list. Only Clear is left out, since
  // with that she drops the answer herself.
  expect tab.is_visible("Clear") and tab.count(css("button, [role=tab]")) == buttons.size + 1
  tab.click(buttons[each(0..buttons.size)])
  expect_accounted_for(tab)
}

test "no key or other tab drops an answer that she has filled in without a word" {
  tab = open_filled_in()
  match each(0..3) {
    0 => tab.press_in("Mark it", "ctrl+z")
    1 => tab.press_in("2. Hidden", "right")
    else => {
      tab.hide()
      mark(open_at("1. Kind"), "Road", 0, 300)
      wait(1m)
      tab.show()
    }
  }

  expect_accounted_for(tab)
}

test "a change to a mark that she has opened isn't dropped without a word" {
  tab = open_at("2. Hidden")
  mark(tab, "Trees", 580, 600)
  tab.click("Trees, 580–600 m")
  tab.type("Stops at", "740")
  tab.click(each("Your labels", "Trees, 580–600 m", "Save change"))
  expect_accounted_for(tab)
}

test "she isn't warned when nothing is lost, or when she drops it herself" {
  tab = open_at("1. Kind")
  tab.click("Go on")
  mark(tab, "Trees", 580, 600)
  for button in ["Save change", "Cancel", "Remove"] {
    tab.click(css(".mark"))
    tab.type("Starts at", if button == "Save change" { "570" } else { "560" })
    tab.click(button)
  }

  tab.click("Undo")
  tab.click(css(".mark"))
  tab.click("3. Surface")
  fill_in(tab, "Paved", 0, 100)
  tab.click("Mark it and go on")
  fill_in(tab, "Ford", 0, 100)
  confirm_start_over(tab)
  expect tab.count(css(".toast")) == 0
}
