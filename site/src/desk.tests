import test_tabs { BrowserTab, css }
import ./steps {
  confirm_start_over, lane, mark, open_answered, open_at, span, stretches_on_screen,
  visit_stretches,
}

with test_tabs

test "answers are still there after a reload" {
  tab = open_answered()
  before = stretches_on_screen(tab)
  tab.reload()
  expect visit_stretches(tab) == before and before.size == 5
}

test "a mark can be undone and redone, by button or by key" {
  tab = open_at("1. Kind")
  expect tab.is_disabled("Undo")
  mark(tab, "Road", 0, 800)
  mark(tab, "Path", 100, 800)
  mark(tab, "Path", 100, 800)
  tab.click("Undo")
  expect lane(tab, "way") == ["Road 0–800 m"]
  tab.click("Redo")
  expect lane(tab, "way") == ["Road 0–100 m", "Path 100–800 m"]
  tab.press("ctrl+z")
  expect lane(tab, "way") == ["Road 0–800 m"]
  tab.press("ctrl+shift+z")
  expect lane(tab, "way") == ["Road 0–100 m", "Path 100–800 m"]
}

test "undoing closes a mark that was open" {
  tab = open_answered()
  tab.click("Ford, 460–480 m")
  tab.click("Undo")
  expect tab.is_visible("Mark it") and span(tab) == " to "
}

// Each road has its own slot and its own undo, so the tests below try both.
fn open_sheet(which: Sheet) -> BrowserTab {
  tab = open_at(which.title)
  tab.click("1. Kind")
  tab
}

fn other_than(which: Sheet) -> Sheet {
  if which == :own { :practice } else { :own }
}

fn saved_key(which: Sheet) -> Text { "{which.name}-road" }

const warning = "What was saved for this road couldn’t be read, so it isn’t being used."

test "two tabs add to the same road, and neither can undo the other's work" {
  which = each(Sheet.practice, Sheet.own)
  (first, second) = (open_sheet(which), open_sheet(which))
  mark(first, "Road", 0, 300)
  mark(second, "Track", 300, 800)
  expect lane(first, "way") == ["Road 0–300 m", "Track 300–800 m"]
  expect first.is_disabled("Undo")
  first.press("ctrl+z")
  expect lane(second, "way") == ["Road 0–300 m", "Track 300–800 m"]
}

test "a redo can't erase another tab's work" {
  which = each(Sheet.practice, Sheet.own)
  (first, second) = (open_sheet(which), open_sheet(which))
  mark(first, "Road", 0, 300)
  first.click("Undo")
  expect first.is_enabled("Redo")
  mark(second, "Track", 300, 800)
  expect first.is_disabled("Redo")
}

test "another tab's change to the road that isn't shown ends that road's undo, and no other" {
  which = each(Sheet.practice, Sheet.own)
  first = open_sheet(which)
  mark(first, "Road", 0, 300)
  first.click(other_than(which).title)
  first.click("1. Kind")
  mark(first, "Path", 0, 100)
  first.click("Path, 0–100 m")
  mark(open_sheet(which), "Track", 300, 800)
  expect first.is_enabled("Undo") and first.is_visible("Save change")
  first.click(which.title)
  expect first.is_disabled("Undo") and lane(first, "way") == ["Road 0–300 m", "Track 300–800 m"]
}

test "a mark that's open is closed when another tab changes the road" {
  which = each(Sheet.practice, Sheet.own)
  first = open_sheet(which)
  mark(first, "Road", 0, 300)
  first.click("Road, 0–300 m")
  expect first.is_visible("Remove")
  mark(open_sheet(which), "Path", 100, 200)
  expect not first.is_visible("Remove")
}

test "a correction is closed when another tab changes the road" {
  which = each(Sheet.practice, Sheet.own)
  first = open_sheet(which)
  mark(first, "Road", 0, 300)
  first.click("Your labels")
  first.click("Correct stretch 1")
  expect first.is_visible("Correct 0–300 m")
  mark(open_sheet(which), "Path", 100, 200)
  expect first.count(css("dialog")) == 0
}

test "a saved road with a gap in it isn't used" {
  tab = open_answered()
  text = tab.stored(:unsent, "practice-road") else ""
  expect text.contains(`"from":300`)
  tab.store(:unsent, "practice-road", text.replace(`"from":300`, `"from":310`))
  expect stretches_on_screen(tab)[1] == "300–460 m highway=track surface=unpaved"
  tab.reload()
  expect visit_stretches(tab) == ["0–800 m highway=road"]
  expect tab.is_visible(warning)
}

test "a damaged save is warned of on its own road alone, and is set aside at the next change" {
  which = each(Sheet.practice, Sheet.own)
  tab = open_sheet(other_than(which))
  mark(tab, "Path", 0, 100)
  tab.click(which.title)
  tab.click("1. Kind")
  mark(tab, "Road", 0, 300)
  damaged = (tab.stored(:unsent, saved_key(which)) else "").replace(`"from":300`, `"from":290`)
  tab.store(:unsent, saved_key(which), damaged)
  tab.reload()
  expect tab.is_visible(warning) and lane(tab, "way").is_empty()
  tab.click(other_than(which).title)
  expect not tab.is_visible(warning) and lane(tab, "way") == ["Path 0–100 m"]
  tab.click(which.title)
  tab.click("1. Kind")
  mark(tab, "Track", 0, 50)
  expect not tab.is_visible(warning) and lane(tab, "way") == ["Track 0–50 m"]
  expect tab.stored(:unsent, "{saved_key(which)}.unread") == damaged
}

// A tab that's frozen, or in the back/forward cache, isn't told of what another tab saves.
fn open_behind(which: Sheet) -> BrowserTab {
  tab = open_sheet(which)
  mark(tab, "Track", 0, 300)
  mark(tab, "Road", 300, 800)
  mark(tab, "Street", 0, 100)
  tab.click("Undo")
  text = tab.stored(:unsent, saved_key(which)) else ""
  newer = text.replace(`"way":"road"`, `"way":"path"`)
  tab.store(:unsent, saved_key(which), newer, is_heard: false)
  expect lane(tab, "way") == ["Track 0–300 m", "Road 300–800 m"]
  tab
}

type Attempt = mark | remove | correct | undo | redo

test "a tab that missed another's change catches up, and doesn't save over it" {
  set_time_limit(120s)
  tab = open_behind(each(Sheet.practice, Sheet.own))
  match each(Attempt.mark, Attempt.remove, Attempt.correct, Attempt.undo, Attempt.redo) {
    :mark => mark(tab, "Street", 0, 50)
    :remove => {
      tab.click("Road, 300–800 m")
      tab.click("Remove")
    }
    :correct => {
      tab.click("Your labels")
      tab.click("Correct stretch 1")
      tab.type("What kind of way is it?", "Street")
      tab.click("Save correction")
    }
    :undo => tab.click("Undo")
    :redo => tab.click("Redo")
  }

  expect lane(tab, "way") == ["Track 0–300 m", "Path 300–800 m"]
  expect tab.is_disabled("Undo") and tab.is_disabled("Redo")
  expect tab.count(css(".toast")) == 1
  expect tab.has_text(css(".toast"), "Another tab had changed this road")
  tab.click("1. Kind")
  mark(tab, "Street", 0, 50)
  tab.reload()
  expect lane(tab, "way") == ["Street 0–50 m", "Track 50–300 m", "Path 300–800 m"]
}

test "while storage is full she's told, and her answers are saved once there's room" {
  tab = open_sheet(each(Sheet.practice, Sheet.own))
  mark(tab, "Road", 0, 300)
  tab.set_storage_full(true)
  mark(tab, "Track", 300, 400)
  mark(tab, "Path", 400, 500)
  expect tab.has_text(css("body"), "Your changes couldn't be saved on this device.")
  tab.set_storage_full(false)
  mark(tab, "Road", 500, 600)
  tab.reload()
  expect lane(tab, "way") == ["Road 0–300 m", "Track 300–400 m", "Path 400–500 m", "Road 500–600 m"]
}

test "a save that's damaged while the page is open doesn't cost her the road that's shown" {
  which = each(Sheet.practice, Sheet.own)
  tab = open_sheet(which)
  mark(tab, "Road", 0, 300)
  tab.store(:unsent, saved_key(which), "\{", is_heard: each(true, false))
  mark(tab, "Track", 300, 400)
  tab.reload()
  expect lane(tab, "way") == ["Road 0–300 m", "Track 300–400 m"]
}

// Opens the page in a browser where an earlier version of it had saved this text.
fn open_after_upgrade(which: Sheet, saved: Str) -> BrowserTab {
  tab = open_sheet(which)
  tab.store(:local, saved_key(which), saved)
  tab.reload()
  tab.click("1. Kind")
  tab
}

test "a road that an earlier version saved is carried on, and doesn't come back once cleared" {
  which = each(Sheet.practice, Sheet.own)
  seen = `{"all":[{"from":0,"to":800,"value":{"way":"track"}}],"length":800}`
  tab = open_after_upgrade(which, `{"survey":{"seen":` + seen + "}}")
  mark(tab, "Road", 0, 300)
  tab.reload()
  expect lane(tab, "way") == ["Road 0–300 m", "Track 300–800 m"]
  confirm_start_over(tab)
  tab.reload()
  expect lane(tab, "way").is_empty()
}

test "an earlier version's damaged save is warned of until the next change, and is left alone" {
  which = each(Sheet.practice, Sheet.own)
  tab = open_after_upgrade(which, "\{")
  expect tab.is_visible(warning)
  mark(tab, "Road", 0, 300)
  expect not tab.is_visible(warning) and tab.stored(:local, saved_key(which)) == "\{"
}
