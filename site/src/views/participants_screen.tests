import csv
import test_tabs { css }
import ../browsing { open_small_study, open_study }
import ../rules/fixture { paste, small_study, tag }
import ../rules/study { Study }

with test_tabs

const rows = "tbody tr:has(.theme-cell)"

test "the table and its download count quotes by participant" {
  tab = open_small_study(screen: "participants")
  expect tab.texts(css("thead th")) == ["Theme", "People", "Quotes", "Ana", "Bo", "Cy"]
  expect tab.texts(css(rows)) == [
    "Money 2 of 3 3 2 1 ·",
    "Rent 2 of 3 2 1 1 ·",
    "Bills 1 of 3 1 1 · ·",
    "Sleep 2 of 3 2 1 1 ·",
    "Loneliness 0 of 3 0 · · ·",
  ]
  tab.click("Download CSV")
  expect csv.rows(tab.downloads()[0].text(), ',').map(row => row.join("|")) == [
    "Theme|People|Quotes|Ana|Bo|Cy",
    "Money|2|3|2|1|0",
    "Money › Rent|2|2|1|1|0",
    "Money › Bills|1|1|1|0|0",
    "Sleep|2|2|1|1|0",
    "Loneliness|0|0|0|0|0",
  ]
}

test "a square shows the quotes that it counts" {
  tab = open_small_study(screen: "participants")
  expect tab.texts(css("blockquote")) == ["The rent is high", "the bills keep me awake."]
  expect (try tab.attribute("Bo on Sleep: 1", "style")).contains("50%")
  tab.click("Bo on Sleep: 1")
  expect tab.texts(css("blockquote")) == ["I sleep well."]
}

test "a second interview adds to its participant's column" {
  var study = small_study()
  again = paste(edit study, "Bo again", "I: And now?\nbo: The gas is dear.")
  tag(edit study, again, "The gas", "dear.", "Bills")
  tab = open_study(study, screen: "participants")
  expect tab.texts(css(rows))[0] == "Money 2 of 3 4 2 2 ·"
}

test "an empty study says what to do" {
  expect open_study(Study("Empty"), screen: "participants").is_visible("Nothing is coded yet")
}
