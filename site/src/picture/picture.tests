import test_tabs { css, open_tab }

with test_tabs

test "the practice picture has its bridge at 155 m and its ford at 470 m, of 800" {
  tab = open_tab("/")
  expect tab.attribute(css(".picture"), "viewBox") == "0 0 1200 180"
  expect (tab.attribute(css(".picture .bridge"), "transform") else "").starts_with(
    "translate(232.5 "
  )
  expect (tab.attribute(css(".picture .ford"), "transform") else "").starts_with("translate(705 ")
}
