import json
import test_tabs { BrowserTab, css, open_tab }
import ../browsing { open_study, tree_rows }
import ../rules/fixture { paste, small_study }

with test_tabs

fn add_code(tab: BrowserTab, name: Str) {
  tab.click("New code")
  tab.type("Name", name)
  tab.click("Save")
}

test "two tabs that work at once keep each other's changes" {
  first = open_study(Study("Shared"))
  second = open_tab("/")
  add_code(first, "One")
  first.click("New code")
  first.type("Name", "Three")
  add_code(second, "Two")
  first.click("Save")
  expect tree_rows(second) == ["One 0", "Two 0", "Three 0"]
  for _ in 0..3 { first.press("ctrl+z") }
  expect tree_rows(second) == ["One 0", "Two 0"]
  first.press("ctrl+shift+z")
  expect tree_rows(second).size == 3
}

test "work that can't be saved stays on the page, and goes in a backup" {
  tab = open_study(Study("Full"))
  tab.set_storage_full(true)
  add_code(tab, "One")
  add_code(tab, "Two")
  expect tree_rows(tab) == ["One 0", "Two 0"]
  tab.click("Download a backup now")
  expect tab.downloads()[0].text().contains("Two")
  tab.set_storage_full(false)
  add_code(tab, "Three")
  tab.reload()
  expect tree_rows(tab).size == 3
}

test "a saved study that can't be read is reported, and set aside" {
  tab = open_tab("/")
  tab.store(:unsent, "study", "damaged")
  tab.reload()
  expect tab.has_text(css(".banner"), "can’t be read")
  add_code(tab, "One")
  expect tab.stored(:unsent, "study.unread") == "damaged"
}

test "a study that was saved with two spellings of a name still opens, and counts her once" {
  tab = open_tab("/")
  text = json.encode(small_study()).replace(`{"participant":"Bo"}`, `{"participant":"ANA"}`)
  tab.store(:unsent, "study", text)
  tab.reload()
  expect tree_rows(tab) == ["Money 1", "Rent 1", "Bills 1", "Sleep 1", "Loneliness 0"]
}

// A tab that the browser has frozen doesn't hear what another saves.
test "a tab that slept through another's work doesn't erase it" {
  tab = open_study(Study("Shared"))
  tab.store(:unsent, "study", json.encode(small_study()), is_heard: false)
  add_code(tab, "Late")
  expect tree_rows(tab) == ["Money 2", "Rent 2", "Bills 1", "Sleep 2", "Loneliness 0", "Late 0"]
}

test "nothing that saves the study writes over work that the tab hasn't heard of" {
  tab = open_study(Study("Shared"), screen: "themes")
  add_code(tab, "One")
  add_code(tab, "Two")
  tab.click("Undo")
  var theirs = try Study.from_json(try tab.stored(:unsent, "study"))
  _ = theirs.add_code("Theirs")
  tab.store(:unsent, "study", json.encode(theirs), is_heard: false)
  tab.click(each("Undo", "Redo", "Add a memo"))
  tab.reload()
  expect tree_rows(tab) == ["One 0", "Theirs 0"]
}

test "a dialog that was left open doesn't give its speakers to another study's interview" {
  tab = open_study(small_study())
  tab.click("Edit")
  var backup = Study("Other")
  _ = paste(edit backup, "Di", "Ana: Why?\nDi: Rent.")
  tab.store(:unsent, "study", json.encode(backup))
  tab.click("Save")
  expect tab.texts(css(".reader h2, .uncounted .words")) == ["Di", "Why?"]
}

type Editor = interview | code | title

test "no dialog that was left open takes back what another tab has changed" {
  editor = each(Editor.all)
  tab = open_study(small_study(), screen: if editor == :code { "themes" } else { "transcripts" })
  match editor {
    :interview => tab.click("Edit")
    :code => for control in ["More", "Rename or move"] { tab.click(control) }
    :title => for control in ["Study menu", "Rename study"] { tab.click(control) }
  }

  theirs = json.encode(small_study())
    .replace(`{"participant":"Ana"}`, `{"participant":"P1"}`)
    .replace("Money", "Costs")
    .replace("Worries", "Cares")
  tab.store(:unsent, "study", theirs)
  tab.click("Save")
  expect tab.stored(:unsent, "study") == theirs
}

const keep_this = "Keep this tab’s version"
const keep_other = "Keep the other tab’s version"

fn code_names(text: Str?) -> List<Text> {
  found = Study.from_json(text else "") else panic("that isn't a study")
  found.codebook.codes.map((_, code) => code.name)
}

test "a tab whose save failed asks before it replaces another tab's work" {
  set_time_limit(2m)
  first = open_study(Study("Shared"))
  first.set_storage_full(true)
  add_code(first, "Mine")
  first.set_storage_full(false)
  second = open_tab("/")
  add_code(second, "Theirs")
  add_code(first, "Later")
  expect code_names(first.stored(:unsent, "study")) == ["Theirs"]
  first.click("Download this tab’s version")
  first.click("Download the other tab’s version")
  expect first.downloads().map(file => code_names(file.text()).join(" "))
    == ["Mine Later", "Theirs"]
  (choice, rows) = each((keep_other, "Theirs 0"), (keep_this, "Mine 0, Later 0"))
  first.click(choice)
  for tab in [first, second] {
    expect tree_rows(tab).join(", ") == rows and tab.count(css(".banner")) == 0
  }
}
