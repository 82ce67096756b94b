import test_tabs { css }
import ../browsing { open_small_study, pick_theme, tree_rows }

with test_tabs

test "a merge keeps every quote and memo, as its preview says, and can be undone" {
  tab = open_small_study(screen: "themes")
  pick_theme(tab, "Rent")
  tab.click("Add a memo")
  tab.type("Memo 1", "Still being typed")
  tab.click("Merge")
  expect tab.is_disabled("Merge codes")
  tab.type("Merge into", "Money › Bills")
  expect tab.texts(css("dialog dd")) == ["3", "1", "2"]
  tab.click("Merge codes")
  expect tree_rows(tab) == ["Money 2", "Bills 2", "Sleep 2", "Loneliness 0"]
  expect tab.texts(css(".quote blockquote, .quote .memo")) == [
    "The rent is high",
    "Said with a sigh",
    "the bills keep me awake.",
    "My landlord wants more.",
  ]
  expect tab.value("Memo 1") == "Still being typed" and tab.is_visible("First written on “Rent”")
  tab.click("Undo")
  expect tree_rows(tab) == ["Money 2", "Rent 2", "Bills 1", "Sleep 2", "Loneliness 0"]
}
