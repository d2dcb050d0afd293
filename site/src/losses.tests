import test_tabs { BrowserTab }
import ./steps { fill_in, mark, open_at }

with test_tabs

// Each kind of work that can be on the page without being saved.
type Work = name | length | first_landmark | last_landmark | answer | correction | storage_full

fn begin(work: Work, tab: BrowserTab) {
  match work {
    :name => tab.type("Name", "Mill Lane")
    :length => tab.type("Length in meters", "2400")
    :first_landmark => tab.type("Landmark at the start", "the school")
    :last_landmark => tab.type("Landmark at the end", "the mill")
    :answer => {
      tab.click("2. Hidden")
      fill_in(tab, "Trees", 580, 740)
    }
    :correction => {
      tab.click("Your labels")
      tab.click("Correct stretch 1")
      tab.type("What kind of way is it?", "Path")
    }
    :storage_full => {
      tab.click("1. Kind")
      tab.set_storage_full(true)
      mark(tab, "Road", 0, 300)
    }
  }
}

fn finish(work: Work, tab: BrowserTab) {
  match work {
    :name | :length | :first_landmark | :last_landmark => tab.press("tab")
    :answer => tab.click("Mark it")
    :correction => tab.click("Save correction")
    :storage_full => {
      tab.set_storage_full(false)
      mark(tab, "Track", 300, 400)
    }
  }
}

test "the browser asks before she leaves just if some of her work isn't saved" {
  set_time_limit(120s)
  tab = open_at("My road")
  (work, is_finished) = (Work.all[each(0..Work.all.size)], each(false, true))
  begin(work, tab)
  if is_finished { finish(work, tab) }
  tab.reload()
  expect tab.browser_messages().has("Leave site?") == not is_finished
}
