// Going on, and then Clear. However she has filled in an answer, she has a way out of it, and it
// costs her no earlier mark.
import test_tabs { BrowserTab, css, wait }
import ./steps {
  fill_in, lane, mark, messages, open_at, open_own_road, span, stretches_on_screen, visit_stretches,
}

with test_tabs

// Each question has an earlier mark, and `offer` is what comes after it.
table Asked | step: Str    | lane: Str | marked: Str | plain: Str      | offer: Str {
  kind      | "1. Kind"    | "way"     | "Track"     | "Can’t tell"    | "200 to 800"
  hidden    | "2. Hidden"  | "sight"   | "Trees"     | "In plain view" | " to "
  surface   | "3. Surface" | "surface" | "Paved"     | "Can’t tell"    | "200 to 800"
  water     | "4. Water"   | "water"   | "Ford"      | "No water"      | " to "
}

table Typed  | from: Str | to: Str {
  blank      | ""        | ""
  start      | "120"     | ""
  stop       | ""        | "180"
  backward   | "180"     | "120"
  fraction   | "120.5"   | ""
  with_units | "120 m"   | "180 m"
}

fn open_marked(asked: Asked) -> BrowserTab {
  tab = open_at(asked.step)
  mark(tab, asked.marked, 100, 200)
  tab
}

fn pick(tab: BrowserTab, choice: Str) { tab.click(css("input[aria-label='{choice}']")) }

fn enter(tab: BrowserTab, typed: Typed) {
  tab.type("Starts at", typed.from)
  tab.type("Stops at", typed.to)
}

fn expect_only_earlier_mark(tab: BrowserTab, asked: Asked) {
  expect lane(tab, asked.lane) == ["{asked.marked} 100–200 m"]
}

test "going on marks an answer that was picked, or stays if it can't" {
  tab = open_at("1. Kind")
  fill_in(tab, "Path", 500, 100)
  tab.click("Mark it and go on")
  expect tab.is_visible("What kind of way is it?")
  tab.type("Stops at", "600")
  tab.click("Mark it and go on")
  expect tab.is_visible("Does it vanish anywhere?") and span(tab) == " to "
  expect lane(tab, "way") == ["Path 500–600 m"]
}

test "a double click doesn't skip the question about what's hidden" {
  tab = open_at("1. Kind")
  tab.double_click("Go on")
  expect tab.is_visible("Does it vanish anywhere?")
}

test "going on by a tab doesn't drop her hidden part without a word" {
  tab = open_at("2. Hidden")
  fill_in(tab, "Trees", 580, 740)
  tab.click("3. Surface")
  expect tab.has_text(css("body"), "Trees, 580–740 m wasn’t marked.")
}

test "going on doesn't drop a part that she picked, but gave no answer for, without a word" {
  tab = open_at("2. Hidden")
  tab.type("Starts at", "580")
  tab.type("Stops at", "740")
  tab.click("Go on")
  expect tab.has_text(css("body"), "580–740 m wasn’t marked.")
}

test "In plain view and No water need no distances to go on, and add nothing to undo" {
  tab = open_own_road(2400)
  tab.click("1. Kind")
  mark(tab, "Track", 0, 2400)
  tab.click("Go on")
  tab.click("In plain view")
  tab.click("Go on")
  expect tab.is_visible("What is the surface?")
  mark(tab, "Unpaved", 0, 2400)
  tab.click("Go on")
  tab.click("No water")
  tab.click("Go on")
  expect messages(tab).is_empty()
  expect stretches_on_screen(tab) == ["0–2,400 m highway=track surface=unpaved"]
  tab.click("Undo")
  expect stretches_on_screen(tab) == ["0–2,400 m highway=track"]
}

test "going on from In plain view with no distances leaves her trees where they are" {
  tab = open_at("1. Kind")
  mark(tab, "Track", 0, 800)
  tab.click("Go on")
  mark(tab, "Trees", 580, 740)
  tab.click("In plain view")
  tab.click("Go on")
  expect lane(tab, "sight") == ["Trees 580–740 m"] and span(tab) == "0 to 580"
  mark(tab, "Unpaved", 0, 800)
  expect visit_stretches(tab)[1] == "580–740 m highway=track fixme=not visible, line is a guess"
}

test "No water with one distance asks for the other, and then takes away a ford" {
  tab = open_at("4. Water")
  mark(tab, "Ford", 460, 480)
  tab.click("No water")
  tab.type("Starts at", "460")
  tab.click("Mark it and go on")
  expect tab.is_visible("Does it cross any water?")
  expect messages(tab) == ["Say where it starts and stops, in whole meters."]
  tab.type("Stops at", "480")
  tab.click("Mark it and go on")
  expect lane(tab, "water").is_empty() and tab.is_visible("1 stretch to label")
}

type Exit = button | tab | reload

// Returns true if she got away with no message, and with no question from the browser.
fn leaves_quietly(tab: BrowserTab, exit: Exit) -> Bool {
  match exit {
    :button => tab.click(css(".next"))
    :tab => tab.click("The road")
    :reload => tab.reload()
  }

  messages(tab).is_empty() and not tab.browser_messages().has("Leave site?")
}

test "with no distances, she can leave quietly just if she picked In plain view or No water" {
  set_time_limit(120s)
  (asked, is_plain) = (Asked.all[each(0..Asked.all.size)], each(true, false))
  tab = open_marked(asked)
  pick(tab, if is_plain { asked.plain } else { asked.marked })
  enter(tab, :blank)
  is_free = is_plain and asked is :hidden | :water
  expect tab.texts(css(".next")) == [if is_free { "Go on" } else { "Mark it and go on" }]
  exit = Exit.all[each(0..Exit.all.size)]
  expect leaves_quietly(tab, exit) == is_free
  if exit == :button {
    expect tab.is_visible(css("[aria-selected=true]", text: asked.step)) != is_free
  }

  expect_only_earlier_mark(tab, asked)
  if exit == :reload { return }
  tab.click("Undo")
  expect lane(tab, asked.lane).is_empty()
}

test "anything that she has typed as a distance counts, even if it isn't a whole number" {
  set_time_limit(120s)
  tab = open_marked(:water)
  tab.click("No water")
  enter(tab, Typed.all[each(1..Typed.all.size)])
  expect tab.is_visible("Mark it and go on")
  expect not leaves_quietly(tab, Exit.all[each(0..Exit.all.size)])
  expect_only_earlier_mark(tab, :water)
}

test "once the distances are blank again she can go on, whoever blanked them" {
  tab = open_marked(:water)
  tab.click("No water")
  enter(tab, :with_units)

  // Stet takes away text that isn't a number when a click changes the page, and quotes it.
  if each(true, false) { enter(tab, :blank) } else { tab.click("Mark it and go on") }
  wait(200ms)
  expect span(tab) == " to "
  tab.click("Go on")
  expect tab.is_visible("3 stretches to label")
}

test "Mark it still needs distances, and so does a mark that she has opened" {
  tab = open_marked(:water)
  is_opened = each(false, true)
  if is_opened { tab.click("Ford, 100–200 m") }
  tab.click("No water")
  enter(tab, :blank)
  expect tab.is_visible("Cancel") == is_opened and tab.is_visible("Clear") != is_opened
  tab.click(if is_opened { "Mark it and go on" } else { "Mark it" })
  expect messages(tab) == ["Say where it starts and stops, in whole meters."]
  expect_only_earlier_mark(tab, :water)
}

test "Clear unpicks an answer, and puts back the distances that were offered" {
  tab = open_at("2. Hidden")
  mark(tab, "Trees", 580, 740)
  tab.click("3. Surface")
  fill_in(tab, "Paved", 100, 200)
  tab.click("Clear")
  expect not tab.is_checked(css("input[aria-label=Paved]")) and span(tab) == "0 to 580"
  expect not tab.is_visible("Clear")
  tab.click("Go on")
  expect messages(tab).is_empty() and lane(tab, "surface").is_empty()
}

fn expect_cleared(tab: BrowserTab, asked: Asked) {
  tab.click("Clear")
  expect tab.count(css("input:checked")) == 0 and span(tab) == asked.offer
  expect messages(tab).is_empty() and not tab.is_visible("Clear") and tab.is_visible("Go on")
  expect_only_earlier_mark(tab, asked)
}

test "Clear takes back whatever she has filled in, and nothing else" {
  set_time_limit(120s)
  asked = Asked.all[each(0..Asked.all.size)]
  tab = open_marked(asked)
  expect not tab.is_visible("Clear")
  for choice in [asked.marked, asked.plain] {
    pick(tab, choice)
    expect_cleared(tab, asked)
  }

  for typed in Typed.all[1..] {
    enter(tab, typed)
    expect_cleared(tab, asked)
  }

  tab.type("Stop handle", "360")
  expect_cleared(tab, asked)
  mark(tab, asked.marked, 180, 120)
  expect messages(tab) == ["It has to stop after it starts."]
  expect_cleared(tab, asked)
  fill_in(tab, asked.plain, 100, 200)
  expect_cleared(tab, asked)
  tab.click("Undo")
  expect lane(tab, asked.lane).is_empty() and messages(tab).is_empty()
}

test "Clear offers the same part again, Cancel offers the first, and only Undo warns her" {
  tab = open_at("1. Kind")
  mark(tab, "Track", 300, 400)
  expect span(tab) == "400 to 800"
  pick(tab, "Path")
  tab.click("Clear")
  expect span(tab) == "400 to 800"
  tab.click("Track, 300–400 m")
  tab.type("Stops at", "500")
  tab.click("Cancel")
  expect span(tab) == "0 to 300" and messages(tab).is_empty()
  pick(tab, "Path")
  tab.click("Undo")
  expect messages(tab) == ["Path, 0–300 m wasn’t marked. ×"]
  expect lane(tab, "way").is_empty() and span(tab) == "0 to 800"
}
