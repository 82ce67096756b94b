import json
import test_tabs { BrowserTab, css }
import ../browsing {
  add_code, open_study, paste_into_empty_study, pick_theme, saved_study, tree_rows,
}
import ../rules/fixture { clinic_study, paste, tag }
import ../rules/replacing
import ../rules/study { Study }

with test_tabs

const button = "Replace ticked"
const participant = "Match 1: Participant, everywhere"
const lines = "Sam: Why, Ana?\nAna: Ana’s rent is high, said ANA to Anabel."

// Her name is in titles, labels, turns and a memo.
fn ana_everywhere() -> Study {
  var study = Study("Homes")
  for (title, memo) in [("Ana at home", "Ask Ana"), ("Ana at work", "")] {
    id = paste(edit study, title, lines)
    tag(edit study, id, "Ana’s", "Anabel.", "Rent", memo: memo)
  }

  study
}

fn find(tab: BrowserTab, phrase: Str, replacement: Str) {
  for control in ["Study menu", "Replace across the study"] { tab.click(control) }
  tab.type("Phrase", phrase)
  tab.type("Replacement", replacement)
  tab.click("Find matches")
}

fn count(tab: BrowserTab) -> Text { tab.texts(css("dialog strong.count")).join("") }

test "every match is listed, then replaced in the page and its files, and one Undo brings all back" {
  set_time_limit(2m)
  tab = open_study(ana_everywhere())
  find(tab, "ana", "Rosa")
  (places, words) = (tab.texts(css(".place")), tab.texts(css(".around")))
  expect count(tab) == "12 matches, 12 ticked."
  expect List.filled_by(places.size, row => "{places[row]}: {words[row]}") == [
    "Participant, everywhere: Ana",
    "Interview’s title: Ana at home",
    "Ana at home, speaker’s label: Ana",
    "Interview’s title: Ana at work",
    "Ana at work, speaker’s label: Ana",
    "Ana at home, memo at turn 2: Ask Ana",
    "Ana at home, turn 1 (Sam): Why, Ana?",
    "Ana at home, turn 2 (Ana): Ana’s rent is high, said ANA to Anabel.",
    "Ana at home, turn 2 (Ana): Ana’s rent is high, said ANA to Anabel.",
    "Ana at work, turn 1 (Sam): Why, Ana?",
    "Ana at work, turn 2 (Ana): Ana’s rent is high, said ANA to Anabel.",
    "Ana at work, turn 2 (Ana): Ana’s rent is high, said ANA to Anabel.",
  ]
  expect tab.texts(css(".around mark"))[7..9] == ["Ana", "ANA"]
  tab.click(button)
  pick_theme(tab, "Rent")
  expect tree_rows(tab) == ["Rent 1"] and tab.texts(css(".who")) == ["Rosa"]
  expect tab.texts(css("blockquote")) == ["Rosa’s rent is high, said Rosa to Anabel."; 2]
  for item in ["Download quotes as Markdown", "Download quotes as CSV", "Download a backup"] {
    tab.click("Study menu")
    tab.click(item)
  }

  files = tab.downloads().map(file => file.text())
  expect files.map(text => (text.lower_ascii().count("ana"), text.count("Anabel"))) == [(2, 2); 3]
  tab.click("Undo")
  expect saved_study(tab) == ana_everywhere() and tab.is_disabled("Undo")
}

test "matches that are unticked stay, and the replacement isn't searched again" {
  tab = open_study(ana_everywhere())
  find(tab, "Ana", "Ana Maria")
  for control in [participant, "Match 9: Ana at home, turn 2 (Ana)"] { tab.click(control) }
  expect count(tab) == "12 matches, 10 ticked."
  tab.click(button)
  expect tab.texts(css("#turn-0 .run")) == ["Why, Ana Maria?"]
  pick_theme(tab, "Rent")
  expect tab.texts(css("blockquote")) == [
    "Ana Maria’s rent is high, said ANA to Anabel.",
    "Ana Maria’s rent is high, said Ana Maria to Anabel.",
  ]
  expect tree_rows(tab) == ["Rent 1"] and tab.texts(css(".who")) == ["Ana"]
}

// Each clash has the start of what the page says, and the match that causes it.
fn refuses_until_unticked(phrase: Str, replacement: Str, clashes: [(Str, Str)]) -> Study {
  var study = ana_everywhere()
  _ = study.add_code("Costs")
  _ = paste(edit study, "Phone", "Sam: Why?\nBo: Bills.")
  tab = open_study(study)
  find(tab, phrase, replacement)
  for (clash, cause) in clashes {
    expect tab.texts(css("dialog .alert"))[0].starts_with("{clash} would have the same name.")
    expect tab.is_disabled(button) and saved_study(tab) == study
    tab.click(cause)
  }

  tab.click(button)
  expect saved_study(tab) != study and tree_rows(tab) == ["Rent 1", "Costs 0"]
  saved_study(tab)
}

test "two participants can't get one name" {
  after = refuses_until_unticked("Ana", "bo", [("The participants “Ana” and “Bo”", participant)])
  expect after.participants() == ["Ana", "Bo"]
}

test "two labels of one interview can't get one name" {
  after = refuses_until_unticked("Ana", "Sam", [
    ("In “Ana at home”, the labels “Sam” and “Ana”", "Match 3: Ana at home, speaker’s label"),
    ("In “Ana at work”, the labels “Sam” and “Ana”", "Match 5: Ana at work, speaker’s label"),
  ])
  expect after.participants() == ["Sam", "Bo"]
}

test "two codes can't get one name" {
  _ = refuses_until_unticked("rent", "costs", [
    ("The codes “Rent” and “Costs”", "Match 1: Code’s name"),
  ])
}

test "the keys alone can replace, and the page says first what happens to passages" {
  tab = open_study(clinic_study())
  tab.press_in("Study menu", "enter")
  for key in ["down", "enter"] { tab.press(key) }
  expect tab.is_focused("Phrase")
  tab.type("Phrase", "mill road clinic")
  tab.type("Replacement", "[clinic]")
  tab.press("enter")
  expect tab.texts(css("dialog .alert")) == [
    "3 passages (Place, Work, Time) will be stretched to take in all the new words.",
    "2 passages (Place, Work) will be joined where they cover the same words, with all their codes and memos.",
  ]
  tab.press_in("Match 1: Visit, turn 2 (Ana)", "space")
  expect tab.count(css("dialog .alert")) == 0 and tab.is_disabled(button)
  tab.press("space")
  tab.press_in(button, "enter")
  expect tab.texts(css("#turn-1 .run")) == ["At", "[clinic]", "now."]
  expect tab.count(css(".margin-note")) == 2 and tab.is_focused("Study menu")
}

test "nothing is replaced with a blank, without matches, or before they've been listed" {
  tab = open_study(ana_everywhere())
  find(tab, "Ana", " \u{a0}")
  expect tab.is_disabled(button) and tab.has_text(css("dialog .alert"), "Type a replacement")
  tab.type("Replacement", "Rosa")
  tab.type("Phrase", "Anna")
  expect tab.is_disabled(button) and tab.count(css(".place")) == 0
  tab.click("Find matches")
  expect tab.is_disabled(button) and count(tab) == "No matches."
  tab.type("Phrase", " ")
  expect tab.is_disabled("Find matches")
}

test "after another tab's change, the matches have to be found again, and keep their ticks" {
  set_time_limit(2m)
  var theirs = ana_everywhere()
  _ = paste(edit theirs, "Phone", "Sam: Why?\nBo: Ask Ana.")
  tab = open_study(ana_everywhere())
  find(tab, "Ana", "Rosa")
  tab.click(participant)
  is_heard = each(true, false)
  tab.store(:unsent, "study", json.encode(theirs), is_heard: is_heard)
  if not is_heard { tab.click(button) }
  expect tab.has_text(css("dialog .alert"), "The study has changed") and tab.is_disabled(button)
  expect saved_study(tab) == theirs
  tab.click("Find matches")
  expect count(tab) == "13 matches, 12 ticked." and not tab.is_checked(participant)
}

type Act = edit_interview | give_turn | give_words

test "a tab that missed a replacement doesn't bring an old label back" {
  set_time_limit(2m)
  var theirs = ana_everywhere()
  names = replacing.matches(theirs, "Ana").filter(it => it.place is :field(_))
  replacing.replace_in(edit theirs, Plan(ana_everywhere(), names, "Eva"))
  tab = open_study(ana_everywhere())
  controls: List<Text> = match each(Act.all) {
    :edit_interview => ["Edit", "Save"]
    :give_turn => ["Sam, turn 1", "Said by Ana"]
    :give_words => ["Sam, turn 1", "Code this whole turn", "Give to another speaker", "Said by Ana"]
  }

  for control in controls[..controls.size - 1] { tab.click(control) }
  tab.store(:unsent, "study", json.encode(theirs), is_heard: false)
  tab.click(controls[controls.size - 1])
  expect saved_study(tab) == theirs and tab.texts(css(".speaker")) == ["Sam", "Eva"]
}

test "a merged code's name is replaced under its memo, and tidied" {
  tab = paste_into_empty_study("Sam: Why? / Ana: Rent. / Sam: Oh? / Ana: Yes.")
  for name in ["Leeds", "Place"] { add_code(tab, name) }
  pick_theme(tab, "Leeds")
  tab.click("Add a memo")
  tab.type("Memo 1", "Ask again")
  tab.click("Merge")
  tab.type("Merge into", "Place")
  tab.click("Merge codes")
  find(tab, "leeds", " City ")
  expect tab.texts(css(".place")) == ["Merged code’s name, under a memo on “Place”"]
  tab.click(button)
  expect tab.value("Memo 1") == "Ask again" and tab.is_visible("First written on “City”")
}
