import test_tabs { BrowserTab, css }
import ../browsing { open_study, saved_study, tree_rows }
import ../rules/fixture { paste, tag }
import ../rules/study { Study }

with test_tabs

const everywhere = "Rename everywhere"
const only_here = "Only here, as a different person"

fn ana_twice() -> Study {
  var study = Study("Twice")
  for title in ["At home", "At work"] {
    visit = paste(edit study, title, "I: Why?\nAna: The rent.")
    tag(edit study, visit, "The", "rent.", "Rent")
  }

  _ = paste(edit study, "By phone", "I: Why?\nBo: Ask Ana.")
  study
}

fn rename(tab: BrowserTab, label: Str, name: Str) {
  tab.click("Edit")
  tab.type("Name of {label}", name)
  tab.click("Save")
}

test "someone who's renamed everywhere is still one person, and one Undo takes it back" {
  tab = open_study(ana_twice())
  rename(tab, "Ana", "Rosa")
  expect tab.texts(css(".rename-question li")) == ["At home (this one)", "At work"]
  tab.click(everywhere)
  expect tree_rows(tab) == ["Rent 1"]
  tab.click("Themes")
  expect tab.texts(css(".who, blockquote")) == ["Rosa", "The rent.", "The rent."]
  tab.click("Undo")
  expect tab.texts(css(".who, blockquote")) == ["Ana", "The rent.", "The rent."]
  expect tab.is_disabled("Undo")
}

test "someone who's renamed only here is a different person" {
  tab = open_study(ana_twice())
  rename(tab, "Ana", "Rosa")
  tab.click(only_here)
  expect tree_rows(tab) == ["Rent 2"]
  tab.click("Themes")
  expect tab.texts(css(".who, blockquote")) == ["Rosa", "The rent.", "Ana", "The rent."]
  tab.click("Undo")
  expect tree_rows(tab) == ["Rent 1"] and tab.is_disabled("Undo")
}

test "canceling the question saves nothing, and goes back to the form" {
  tab = open_study(ana_twice())
  rename(tab, "Ana", "Rosa")
  each(tab.click(css(".rename-question button", text: "Cancel")), tab.press("escape"))
  expect tab.value("Name of Ana") == "Rosa" and not tab.is_visible(everywhere)
  expect saved_study(tab) == ana_twice()
}

test "each person who's renamed gets a question, even one who only has a second label" {
  var study = ana_twice()
  _ = paste(edit study, "Group", "I: Why?\nAna: Rent.\nDi: Bills.\nDi (Laughs): Yes.\n".repeat(2))
  tab = open_study(study)
  tab.click("Group")
  tab.click("Edit")
  tab.type("Name of Ana", "Rosa")
  tab.type("Name of Di", "Mia")
  tab.click("Save")
  tab.click(only_here)
  expect tab.texts(css(".rename-question li")) == ["Group (this one), as Di and Di (Laughs)"]
  tab.click(everywhere)
  expect tab.texts(css(".speaker"))[..4] == ["I", "Rosa", "Mia", "Mia"]
  tab.click("Undo")
  expect saved_study(tab) == study
}
