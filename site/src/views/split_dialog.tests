import test_tabs { BrowserTab, css, in_row, wait }
import ../browsing { open_small_study, pick_theme, tree_rows }

with test_tabs

fn begin_splitting_rent() -> BrowserTab {
  tab = open_small_study(screen: "themes")
  pick_theme(tab, "Rent")
  tab.click("Split")
  tab
}

fn send(tab: BrowserTab, words: Str, pile: Str) {
  tab.click(in_row(words, pile))
  wait(1s)
}

test "a dragged passage gets a new code inside the old one, whose count doesn't change" {
  tab = begin_splitting_rent()
  tab.drag(css(".passage-card p", showing: "My landlord"), css(".pile:nth-child(2) .cards"))
  expect tab.texts(css(".pile .badge")) == ["1", "1", "0"]
  tab.type("Name of pile 1", "Landlords")
  tab.click("Split code")
  expect tree_rows(tab)[..4] == ["Money 2", "Rent 2", "Landlords 1", "Bills 1"]
}

test "piles need names of their own, and can go beside the old code" {
  tab = begin_splitting_rent()
  expect tab.is_disabled("Split code")
  send(tab, "The rent is high", "Pile 1")
  send(tab, "My landlord wants more.", "Pile 2")
  tab.type("Name of pile 1", "sleep")
  expect tab.texts(css(".problem")) == ["There’s already a code called “sleep”."]
  tab.type("Name of pile 1", "Cost")
  expect tab.texts(css(".problem")) == ["Name each pile that has passages."]
  tab.type("Name of pile 2", "cost")
  expect tab.texts(css(".problem")) == ["Two piles have the same name."]
  tab.type("Name of pile 2", "Landlords")
  tab.click("Keep the new codes inside “Rent”")
  tab.click("Split code")
  expect tree_rows(tab)[..5] == ["Money 2", "Rent 0", "Bills 1", "Cost 1", "Landlords 1"]
  tab.click("Undo")
  expect tab.is_disabled("Undo")
}

test "Escape asks before it throws the sorting away" {
  tab = begin_splitting_rent()
  send(tab, "The rent is high", "Pile 1")
  tab.press("escape")
  tab.click("Keep sorting")
  expect tab.texts(css(".pile .badge")) == ["1", "1", "0"]
  tab.press("escape")
  tab.click("Discard")
  expect tab.count(css(".pile")) == 0 and tab.is_disabled("Undo")
}

test "Back doesn't throw the sorting away unasked" {
  tab = begin_splitting_rent()
  send(tab, "The rent is high", "Pile 1")
  tab.back()
  expect tab.texts(css(".pile .badge")) == ["1", "1", "0"]
}
