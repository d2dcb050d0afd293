// Some people double-click everything.
import test_tabs { BrowserTab, css, open_tab }
import ./steps { fill_in, lane, mark, messages, span }

with test_tabs

type DraftKind = nothing | whole | backward | plain | opened

fn open_with(kind: DraftKind, browser: Str) -> BrowserTab {
  tab = open_tab("/", browser: browser)
  tab.click("2. Hidden")
  mark(tab, "Cloud", 0, 100)
  match kind {
    :nothing => {}
    :whole => fill_in(tab, "Trees", 580, 740)
    :backward => fill_in(tab, "Trees", 740, 580)
    :plain => tab.click("In plain view")
    :opened => {
      tab.click("Cloud, 0–100 m")
      tab.type("Stops at", "200")
    }
  }

  tab
}

// The step that she's at, what it has filled in, what she's told and what's marked.
fn outcome(tab: BrowserTab) -> List<Text> {
  tab.texts(css("#step-heading, .choice:has(:checked)"))
    + [span(tab)]
    + messages(tab)
    + lane(tab, "sight")
}

test "a double click on any of an answer's buttons does just what one click does" {
  set_time_limit(120s)
  kind = DraftKind.all[each(0..DraftKind.all.size)]
  (once, twice) = (open_with(kind, "once"), open_with(kind, "twice"))
  buttons = once.texts(css(".where button"))
  button = buttons[each(0..buttons.size)]
  once.click(button)
  twice.double_click(button)
  expect outcome(twice) == outcome(once)
  for tab in [once, twice] { tab.click("Undo") }
  expect outcome(twice) == outcome(once)
}
