import test_tabs { css, open_tab }
import ./steps { open_at }

with test_tabs

test "every step fits a phone" {
  set_time_limit(120s)
  tab = open_at("See it finished")
  tab.resize(360, 740)
  for step in ["Your labels", "4. Water", "The road"] {
    tab.click(step)
    for part in ["html", ".steps", "[role=tablist]"] {
      expect not tab.overflows_horizontally(css(part))
    }
  }
}

test "random clicking and typing breaks nothing" {
  set_time_limit(120s)
  tab = open_tab("/")
  tab.click(each("See it finished", "My road"))
  tab.run_random_steps(60)
}
