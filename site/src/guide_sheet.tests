import test_tabs { css }
import ./steps { open_at }

test "the guide gives the labels for each answer" with test_tabs {
  tab = open_at("Labeling guide")
  entries = tab.texts(css(".entry > div"))
  expect entries.has("Can’t tell Leave it for someone who knows. highway=road")
  expect entries.has("Ford It widens, and dips into the water. ford=yes")
  expect entries.has("Bridge A straight deck that casts a shadow. bridge=yes layer=1")
  expect entries.has("Trees It goes under the canopy. fixme=not visible, line is a guess")
  expect entries.has("Culvert Water passes under, with no deck. Adds no label to the road.")
  tab.click("Close")
  expect tab.count(css(".entry")) == 0
}
