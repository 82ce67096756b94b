import json
import random
import test_tabs { BrowserTab, becomes_true, css, open_tab }
import ../browsing { add_code, open_study, saved_study, tree_rows }
import ../rules/fixture { paste, small_study }

with test_tabs

test "two tabs that work at once keep each other's changes" {
  first = open_study(Study("Shared"))
  second = open_tab("/")
  add_code(first, "One")
  first.click("New code")
  first.type("Name", "Three")
  add_code(second, "Two")
  first.click("Save")
  expect tree_rows(second) == ["One 0", "Two 0", "Three 0"]
  for _ in 0..3 { first.press("ctrl+z") }
  expect tree_rows(second) == ["One 0", "Two 0"]
  first.press("ctrl+shift+z")
  expect tree_rows(second).size == 3
}

test "work that can't be saved stays on the page, and goes in a backup" {
  tab = open_study(Study("Full"))
  tab.set_storage_full(true)
  add_code(tab, "One")
  add_code(tab, "Two")
  expect tree_rows(tab) == ["One 0", "Two 0"]
  tab.click("Download a backup now")
  expect tab.downloads()[0].text().contains("Two")
  tab.set_storage_full(false)
  add_code(tab, "Three")
  tab.reload()
  expect tree_rows(tab).size == 3
}

test "a saved study that can't be read is reported, and set aside" {
  tab = open_tab("/")
  tab.store(:unsent, "study", "damaged")
  tab.reload()
  expect tab.has_text(css(".banner"), "can’t be read")
  add_code(tab, "One")
  expect tab.stored(:unsent, "study.unread") == "damaged"
}

test "a study that was saved with two spellings of a name still opens, and counts her once" {
  tab = open_tab("/")
  text = json.encode(small_study()).replace(`{"participant":"Bo"}`, `{"participant":"ANA"}`)
  tab.store(:unsent, "study", text)
  tab.reload()
  expect tree_rows(tab) == ["Money 1", "Rent 1", "Bills 1", "Sleep 1", "Loneliness 0"]
}

// A tab that the browser has frozen doesn't hear what another saves.
test "a tab that slept through another's work doesn't erase it" {
  tab = open_study(Study("Shared"))
  tab.store(:unsent, "study", json.encode(small_study()), is_heard: false)
  add_code(tab, "Late")
  expect tree_rows(tab) == ["Money 2", "Rent 2", "Bills 1", "Sleep 2", "Loneliness 0", "Late 0"]
}

test "nothing that saves the study writes over work that the tab hasn't heard of" {
  tab = open_study(Study("Shared"), screen: "themes")
  add_code(tab, "One")
  add_code(tab, "Two")
  tab.click("Undo")
  var theirs = saved_study(tab)
  _ = theirs.add_code("Theirs")
  tab.store(:unsent, "study", json.encode(theirs), is_heard: false)
  tab.click(each("Undo", "Redo", "Add a memo"))
  tab.reload()
  expect tree_rows(tab) == ["One 0", "Theirs 0"]
}

test "a dialog that was left open doesn't give its speakers to another study's interview" {
  tab = open_study(small_study())
  tab.click("Edit")
  var other = Study("Other")
  _ = paste(edit other, "Di", "Ana: Why?\nDi: Rent.")
  tab.store(:unsent, "study", json.encode(other))
  tab.click("Save")
  expect tab.texts(css(".reader h2, .uncounted .words")) == ["Di", "Why?"]
}

type Editor = interview | code | title

test "no dialog that was left open takes back what another tab has changed" {
  editor = each(Editor.all)
  tab = open_study(small_study(), screen: if editor == :code { "themes" } else { "transcripts" })
  match editor {
    :interview => tab.click("Edit")
    :code => for control in ["More", "Rename or move"] { tab.click(control) }
    :title => for control in ["Study menu", "Rename study"] { tab.click(control) }
  }

  theirs = json.encode(small_study())
    .replace(`{"participant":"Ana"}`, `{"participant":"P1"}`)
    .replace("Money", "Costs")
    .replace("Worries", "Cares")
  tab.store(:unsent, "study", theirs)
  tab.click("Save")
  expect tab.stored(:unsent, "study") == theirs
}

const keep_this = "Keep this tab’s version"
const keep_other = "Keep the other tab’s version"

fn code_names(study: Study) -> List<Text> { study.codebook.codes.map((_, code) => code.name) }

test "a tab whose save failed asks before it replaces another tab's work" {
  set_time_limit(2m)
  first = open_study(Study("Shared"))
  first.set_storage_full(true)
  add_code(first, "Mine")
  first.set_storage_full(false)
  second = open_tab("/")
  add_code(second, "Theirs")
  add_code(first, "Later")
  expect code_names(saved_study(first)) == ["Theirs"]
  first.click("Download this tab’s version")
  first.click("Download the other tab’s version")
  versions = first.downloads().map(file => backup.read(file.text()) else panic("it's a backup"))
  expect versions.map(it => code_names(it).join(" ")) == ["Mine Later", "Theirs"]
  (choice, rows) = each((keep_other, "Theirs 0"), (keep_this, "Mine 0, Later 0"))
  first.click(choice)
  for tab in [first, second] {
    expect tree_rows(tab).join(", ") == rows and tab.count(css(".banner")) == 0
  }
}

type Event =
  | retitle(is_full: Bool)
  | undo(is_full: Bool)
  | redo(is_full: Bool)
  | other_saves(is_heard: Bool)
  | choose(is_mine: Bool, is_full: Bool)

// One tab and the browser's storage, where a version of the study is just its title.
data Model {
  saved: Text = "Start",
  shown: Text = "Start",
  earlier: List<Text> = [],
  later: List<Text> = [],
  has_failed: Bool = false,
  has_news: Bool = false,
  is_asking: Bool = false,
}

fn Model.hear(edit self) {
  if @has_news and @has_failed { @is_asking = true }
  if @has_news and not @has_failed { self = Model { saved: @saved, shown: @saved } }
  @has_news = false
}

fn Model.show(edit self, title: Str, is_full: Bool) {
  @shown = title
  if not (@is_asking or is_full) { @saved = title }
  @has_failed = @shown != @saved
}

fn Model.follow(edit self, event: Event, title: Str) {
  if event is :retitle(_) | :undo(_) | :redo(_) { @hear() }
  match event {
    :retitle(is_full) => {
      @earlier.push(@shown)
      @later.clear()
      @show(title, is_full)
    }
    :undo(is_full) => if @earlier.pop() is some(version) {
      @later.push(@shown)
      @show(version, is_full)
    }
    :redo(is_full) => if @later.pop() is some(version) {
      @earlier.push(@shown)
      @show(version, is_full)
    }
    :other_saves(is_heard) => {
      (@saved, @has_news) = (title, true)
      if is_heard { @hear() }
    }
    :choose(true, is_full) if @is_asking => {
      (@is_asking, @has_news) = (false, false)
      @show(copy @shown, is_full)
    }
    :choose(_, _) => if @is_asking { self = Model { saved: @saved, shown: @saved } }
  }
}

fn act(tab: BrowserTab, event: Event, title: Str) {
  tab.set_storage_full(event is :retitle(true) | :undo(true) | :redo(true) | :choose(_, true))
  match event {
    :retitle(_) => {
      for control in ["Study menu", "Rename study"] { tab.click(control) }
      tab.type("Title", title)
      tab.click("Save")
    }
    :undo(_) => tab.press_in("Study menu", "ctrl+z")
    :redo(_) => tab.press_in("Study menu", "ctrl+shift+z")
    :other_saves(is_heard) =>
      tab.store(:unsent, "study", json.encode(Study(title)), is_heard: is_heard)
    :choose(is_mine, _) => if tab.is_visible(keep_this) {
      tab.click(if is_mine { keep_this } else { keep_other })
    }
  }
}

fn draw_event(edit dice: random.Rng) -> Event {
  (is_full, coin) = (dice.below(2) == 0, dice.below(2) == 0)
  match dice.below(7) {
    0 | 1 => :retitle(is_full)
    2 => :undo(is_full)
    3 => if coin { :undo(is_full) } else { :redo(is_full) }
    4 | 5 => :other_saves(coin)
    else => :choose(coin, is_full)
  }
}

// The page needs Chromium, which is slow to start, so this is one long session.
test "only her choice replaces a version that this tab didn't start from" {
  set_time_limit(5m)
  tab = open_study(Study("Start"), screen: "participants")
  var model = Model {}, dice = random.new(1)
  for number in 0..200 {
    (event, title) = (draw_event(edit dice), "Version {number}")
    act(tab, event, title)
    model.follow(event, title)
    expect tab.stored(:unsent, "study") == json.encode(Study(model.saved))
    expect tab.texts(css(".top-bar .title")) == [model.shown]
    expect tab.is_visible(keep_this) == model.is_asking
    expect tab.is_visible(css(".banner.urgent")) == model.has_failed
  }
}

test "another tab's version can be kept even if it can't be read" {
  tab = open_study(Study("Shared"))
  tab.set_storage_full(true)
  add_code(tab, "Mine")
  tab.set_storage_full(false)
  tab.store(:unsent, "study", "from a newer page")
  tab.click(keep_other)
  expect becomes_true(5s, () => tab.has_text(css(".banner"), "can’t be read"))
  expect tab.stored(:unsent, "study") == "from a newer page"
}

test "the question stays open, and either answer works, after both tabs take back their work" {
  set_time_limit(2m)
  first = open_study(Study("Shared"))
  first.set_storage_full(true)
  for name in ["Mine", "Undone"] { add_code(first, name) }
  first.set_storage_full(false)
  second = open_tab("/")
  add_code(second, "Theirs")
  for tab in [second, first] { tab.click("Undo") }
  expect code_names(saved_study(first)).is_empty()
  (choice, rows) = each((keep_other, ""), (keep_this, "Mine 0"))
  first.click(choice)
  for tab in [first, second] {
    expect tree_rows(tab).join(", ") == rows and tab.count(css(".banner")) == 0
  }
}

test "a tab that slept while the saved study was damaged offers its text" {
  tab = open_study(Study("Shared"))
  tab.store(:unsent, "study", "damaged", is_heard: false)
  tab.press_in("Study menu", "ctrl+z")
  tab.click("Download its text")
  expect tab.downloads()[0].text() == "damaged"
}
