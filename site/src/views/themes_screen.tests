import test_tabs { css }
import ../browsing { open_small_study, open_study, pick_theme, tree_rows }
import ../rules/study { Study }

with test_tabs

test "the tree and the sheet count each participant once, and never the interviewer" {
  tab = open_small_study(screen: "themes")
  expect tree_rows(tab) == ["Money 2", "Rent 2", "Bills 1", "Sleep 2", "Loneliness 0"]
  expect tab.texts(css(".reach")) == ["Raised by 2 of 3 participants, in 3 quotes."]
  expect tab.texts(css(".roll .raised")) == ["Ana", "Bo"]
  pick_theme(tab, "Sleep")
  expect tab.texts(css(".who, blockquote"))
    == ["Ana", "keep me awake. […] No. I nap at the café.", "Bo", "I sleep well."]
  pick_theme(tab, "Loneliness")
  expect tab.is_visible("No participant’s words have this code yet.")
}

test "a quote leads to its passage" {
  tab = open_small_study(screen: "themes")
  tab.click("Bo by phone")
  expect tab.texts(css(".run.lit")) == ["My landlord wants more."]
}

test "a code is added, but not under a name that's taken" {
  tab = open_study(Study("Empty"), screen: "themes")
  expect tab.is_visible("Nothing is coded yet")
  tab.click("New code")
  tab.type("Name", "Work")
  tab.press("enter")
  expect tree_rows(tab) == ["Work 0"]
  tab.click("New code")
  tab.type("Name", "work ")
  expect tab.is_visible("Another code has that name.") and tab.is_disabled("Save")
}

test "a code that's moved takes its participants to its new parent" {
  tab = open_small_study(screen: "themes")
  pick_theme(tab, "Bills")
  tab.click("More")
  tab.click("Rename or move")
  tab.type("Name", "Debts")
  tab.type("Inside", "Loneliness")
  tab.click("Save")
  expect tree_rows(tab) == ["Money 2", "Rent 2", "Sleep 2", "Loneliness 1", "Debts 1"]
}

test "a code can be dragged into another" {
  tab = open_small_study(screen: "themes")
  tab.drag(css(".code-label .name", text: "Bills"), css(".code-label .name", text: "Loneliness"))
  expect tree_rows(tab) == ["Money 2", "Rent 2", "Sleep 2", "Loneliness 1", "Bills 1"]
}

test "deleting a parent leaves its children" {
  tab = open_small_study(screen: "themes")
  tab.click("More")
  tab.click("Delete code")
  tab.click("Delete")
  expect tree_rows(tab) == ["Rent 2", "Bills 1", "Sleep 2", "Loneliness 0"]
}

test "a code's memo stays with that code" {
  tab = open_small_study(screen: "themes")
  tab.click("Add a memo")
  expect tab.is_focused("Memo 1")
  tab.type("Memo 1", "First")
  tab.click("Add a memo")
  tab.type("Memo 2", "Second")
  tab.click("Delete memo 1")
  pick_theme(tab, "Sleep")
  expect tab.count(css(".slip")) == 0
  tab.back()
  expect tab.count(css(".slip")) == 1 and tab.value("Memo 1") == "Second"
}

test "a code's bar shows its share of the participants, in its main theme's color" {
  tab = open_small_study(screen: "themes")
  expect (try tab.attribute(css("[aria-selected=true] .share"), "style")).contains("66%")
  tab.click("More")
  tab.click("Rename or move")
  tab.click("violet")
  tab.click("Save")
  expect (try tab.attribute(css(".code-label", showing: "Rent"), "style")).contains("300")
}
