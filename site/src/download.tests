// Getting her line back.
import test_tabs { css }
import ./steps { confirm_start_over, downloaded, open_file, open_line_a_answered }

with test_tabs

test "the download has a piece for each stretch, with its labels, even after a reload" {
  tab = open_line_a_answered()
  tab.reload()
  expect downloaded(tab) == [
    `[[30.06,-1.95],[30.0617997,-1.95]] {"highway":"unclassified","surface":"unpaved"}`,
    `[[30.0617997,-1.95],[30.0619797,-1.95]] {"highway":"unclassified","surface":"unpaved","ford":"yes"}`,
    `[[30.0619797,-1.95],[30.0645,-1.95]] {"highway":"unclassified","surface":"unpaved"}`,
    `[[30.0645,-1.95],[30.0645,-1.9491015]] {"highway":"track","surface":"unpaved"}`,
    `[[30.0645,-1.9491015],[30.0645,-1.9482021]] {"highway":"track","fixme":"not visible, line is a guess"}`,
    `[[30.0645,-1.9482021],[30.0645,-1.9473]] {"highway":"track","surface":"unpaved"}`,
  ]
  expect tab.downloads().map(file => file.name) == ["Unnamed road, labeled.geojson"]
}

test "her download opens as one line, with no answers" {
  tab = open_line_a_answered()
  tab.click("Download my line")
  confirm_start_over(tab)
  open_file(tab, tab.downloads()[0].text())
  expect tab.value("Length in meters") == "800" and tab.count(css(".mark")) == 0
  expect downloaded(tab) == [
    "[[30.06,-1.95],[30.0617997,-1.95],[30.0619797,-1.95],[30.0645,-1.95],[30.0645,-1.9491015],"
      + `[30.0645,-1.9482021],[30.0645,-1.9473]] {"highway":"road"}`,
  ]
}

test "the download and its warning take the place of the advice, for as long as her line is open" {
  tab = open_line_a_answered()
  warning = "The file replaces your traced line, and mustn’t be uploaded beside it."
  expect tab.has_text(css(".results"), warning) and not tab.has_text(css(".results"), "Split your")
  tab.click("The road")
  tab.click("Remove my line")
  tab.click("Your labels")
  expect tab.is_visible("Split your line at 200 m, 220 m, 500 m, 600 m and 700 m.")
  expect not tab.is_visible("Download my line") and not tab.has_text(css(".results"), warning)
  tab.click("Undo")
  expect tab.is_visible("Download my line")
}

test "each question gives the place of its middle, for as long as her line is open" {
  tab = open_line_a_answered()
  ford = "Can vehicles use the ford after rain? In which months is it too deep?"
  hidden = "I couldn’t see this part. Does the way go through, and what is its surface?"
  expect tab.texts(css(".local li"))
    == ["200–220 m near -1.95000, 30.06189 {ford}", "600–700 m near -1.94865, 30.06450 {hidden}"]
  tab.click("Copy the questions")
  expect (tab.copied() else "").lines()[2..] == [
    "1. At 200–220 m, near -1.95000, 30.06189: {ford}",
    "2. At 600–700 m, near -1.94865, 30.06450: {hidden}",
  ]
  tab.click("The road")
  tab.click("Remove my line")
  tab.click("Your labels")
  expect tab.texts(css(".local li")) == ["200–220 m {ford}", "600–700 m {hidden}"]
  tab.click("Copy the questions")
  expect not (tab.copied() else "near").contains("near")
}
