import test_tabs { BrowserTab, css, role, wait }
import ../browsing {
  add_code, give_code, open_note, open_small_study, open_study, open_whole_turn,
  paste_into_empty_study, saved_study, select_words, tree_rows,
}
import ../rules/fixture { visit_study }

with test_tabs

const picker = "Find or make a code"
const memo = "Memo on this passage"

fn margin(tab: BrowserTab) -> List<Text> { tab.texts(css(".margin-note .code-chip")) }

test "a whole turn gets a new nested code, which Undo takes back" {
  tab = open_small_study()
  tab.click("Cy at work")
  open_whole_turn(tab, "Cy, turn 2")
  expect tab.is_focused(picker)
  tab.type(picker, "Mood>Calm")
  expect tab.texts(role(:option)) == ["New code “Mood > Calm”"]
  tab.press("enter")
  tab.press("escape")
  expect margin(tab) == ["Calm"] and tab.texts(css(".stripe")) == ["None at all."]
  tab.click("Undo")
  expect margin(tab).is_empty()
  tab.click("Redo")
  tab.reload()
  expect margin(tab) == ["Calm"]
}

test "a passage gains and loses codes" {
  tab = open_small_study()
  open_note(tab, "Bills")
  tab.type(picker, "rent")
  expect tab.texts(role(:option)) == ["Money › Rent"]
  tab.press("enter")
  tab.click("Take off Bills")
  expect margin(tab) == ["Rent", "Rent", "Sleep", "Loneliness"]
  tab.click("Remove")
  expect margin(tab) == ["Rent", "Sleep", "Loneliness"]
}

test "the editor says whose evidence a passage is" {
  tab = open_small_study()
  open_note(tab, "Bills")
  expect tab.texts(css(".credit")) == ["Counts for Ana."]
  tab.click("Done")
  open_note(tab, "Sleep")
  expect tab.texts(css(".credit")) == ["Counts for Ana. The words in italics are left out."]
  tab.click("Done")
  open_note(tab, "Loneliness")
  expect tab.has_text(css(".credit"), "No participant said this")
  expect tab.is_disabled("Undo")
}

test "a memo is kept however the typing is interrupted" {
  set_time_limit(2m)
  tab = open_small_study()
  tab.click("Bo by phone")
  open_note(tab, "Sleep")
  tab.type(memo, "Unlike Ana")
  each(tab.press("escape"), tab.back(), tab.click("Cy at work"), wait(1s), wait(0s))
  tab.reload()
  tab.click("Bo by phone")
  open_note(tab, "Sleep")
  expect tab.value(memo) == "Unlike Ana"
}

test "the editor leaves the words in view, and copies them without the question" {
  tab = open_small_study()
  open_note(tab, "Sleep")
  editor = tab.bounding_box(css("#passage-editor"))
  expect not tab.bounding_boxes(css(".run")).any(run => run.overlaps(editor))
  tab.click("Copy quote")
  expect tab.copied() == "“keep me awake. […] No. I nap at the café.” — Ana"
  tab.click("Done")
  expect tab.is_focused(css(".margin-note", showing: "Sleep"))
}

test "the picker says where a new code will really go, and makes no other" {
  tab = open_small_study()
  open_note(tab, "Bills")
  tab.type(picker, "Home > Rent > Deposit")
  expect tab.texts(role(:option)) == ["New code “Money > Rent > Deposit”"]
  tab.press("enter")
  expect tree_rows(tab) == ["Money 2", "Rent 2", "Deposit 1", "Bills 1", "Sleep 2", "Loneliness 0"]
}

test "a code is found by its name, even if that has a > in it" {
  tab = open_small_study()
  add_code(tab, "Shifts > 12 hours")
  open_note(tab, "Bills")
  tab.type(picker, "Shifts > 12 hours")
  expect tab.texts(role(:option)) == ["Shifts > 12 hours"]
}

// The words "rent is high." are selected, and there's a code called Damp.
fn open_editor() -> BrowserTab {
  var study =
    visit_study("Sam: Why?\nAna: The flat is damp. The rent is high.\nSam: Oh?\nAna: Yes.")
  _ = study.add_code("Damp")
  tab = open_study(study)
  select_words(tab, "rent", "high.")
  tab
}

// Each saved passage's codes and memo.
fn saved_codings(tab: BrowserTab) -> List<Text> {
  study = saved_study(tab)
  study.codings.map(
    (_, it) => "{it.codes.keys().map(id => study.codebook.codes[id].name).join(", ")}: {it.memo}"
  )
}

test "Ctrl+Z takes back a code that was just picked, and leaves the memo" {
  tab = open_editor()
  tab.type(memo, "very firm")
  wait(1s)
  tab.click(role(:option, name: "Damp"))
  tab.press("ctrl+z")
  wait(1s)
  expect saved_codings(tab) == [": very firm"] and tab.value(memo) == "very firm"
  tab.press("ctrl+shift+z")
  tab.reload()
  expect saved_codings(tab) == ["Damp: very firm"] and margin(tab) == ["Damp"]
  select_words(tab, "fl", "flat")
  expect tab.texts(css(".run.lit")) == ["flat"]
  tab.click(role(:option, name: "Damp"))
  expect margin(tab) == ["Damp", "Damp"]
  tab.press("ctrl+z")
  expect saved_codings(tab) == ["Damp: very firm"] and margin(tab) == ["Damp"]
}

type Recoding = click | enter | make | untick | take_off

test "however a code is changed after a memo, and however soon, Undo takes back just the code" {
  set_time_limit(3m)
  (pause, uses_keys) = (each(0s, 1s), each(true, false))
  tab = open_editor()
  give_code(tab, "Rent")
  for recoding in Recoding.all {
    tab.type(memo, recoding.name)
    wait(pause)
    match recoding {
      :click => tab.click(role(:option, name: "Damp"))
      :enter => give_code(tab, "Damp")
      :make => give_code(tab, "Mold")
      :untick => tab.click(role(:option, name: "Rent"))
      :take_off => tab.click("Take off Rent")
    }

    wait(1s)
    (before, after) = ("Rent: {recoding.name}", saved_codings(tab))
    expect after != [before]
    if uses_keys { tab.press("ctrl+z") } else { tab.click("Undo") }
    wait(1s)
    expect saved_codings(tab) == [before]
    if uses_keys { tab.press("ctrl+shift+z") } else { tab.click("Redo") }
    expect saved_codings(tab) == after
    tab.click("Undo")
    open_note(tab, "Rent")
  }
}

test "in a field that's being typed in, the keys take back and restore just the typing" {
  field = each(picker, memo)
  tab = open_editor()
  give_code(tab, "Rent")
  tab.focus(field)
  tab.press("d")
  tab.press("ctrl+z")
  expect tab.value(field) == "" and margin(tab) == ["Rent"]
  tab.press("ctrl+shift+z")
  expect tab.value(field) == "d" and margin(tab) == ["Rent"]
}

test "in a field that has just been emptied, Redo comes before restoring the typing" {
  tab = paste_into_empty_study("Sam: Why? / Ana: Rent. / Sam: Oh? / Ana: Yes.")
  open_whole_turn(tab, "Ana, turn 2")
  tab.type(memo, "very firm")
  give_code(tab, "Rent")
  tab.press("ctrl+z")
  expect saved_codings(tab) == [": very firm"] and tab.value(memo) == "very firm"
  tab.press("d")
  expect tab.value(picker) == "d"
  tab.press("ctrl+z")
  expect tab.value(picker) == "" and saved_codings(tab) == [": very firm"]
  tab.press("ctrl+shift+z")
  expect tab.value(picker) == "" and saved_codings(tab) == ["Rent: very firm"]
  expect tab.value(memo) == "very firm"
}
