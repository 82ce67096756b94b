import json
import test_tabs { BrowserTab, css }
import ../browsing {
  open_note, open_study, open_whole_turn, open_wide, quotes_of, saved_study, select_words,
}
import ../rules/correcting
import ../rules/fixture { between, clinic_study, paste, tag, visit_study }
import ../rules/interview { InterviewId }
import ../rules/study { Study }

with test_tabs

const field = "Change them to"
const misheard = "The rnet is high and the bills keep me awake."

fn misheard_study() -> Study {
  var study = Study("Misheard")
  ana = paste(
    edit study,
    "Visit",
    "Sam: What worries you?\nAna: {misheard}\nSam: And then?\nAna: I nap.",
  )
  tag(edit study, ana, "The rnet", "high", "Rent", memo: "Firm")
  tag(edit study, ana, "high", "bills", "Bills")
  tag(edit study, ana, "awake.", "nap.", "Sleep")
  study
}

// `select_words` takes letters to be of one width, so a narrow first word needs a place to aim at.
fn retype(tab: BrowserTab, words: Str, typed: Str, aim: Str? = none) {
  select_words(tab, aim else words.cut(' ').0, words.cut_last(' ').1 else words)
  tab.click("Correct these words")
  expect tab.value(field) == words
  tab.type(field, typed)
}

fn retype_turn(tab: BrowserTab, menu: Str, typed: Str) {
  open_whole_turn(tab, menu)
  tab.click("Correct these words")
  tab.type(field, typed)
}

fn saved_turn(tab: BrowserTab, turn: Int) -> Text {
  saved_study(tab).interviews[InterviewId(1)].turns[turn].text
}

test "one word of a whole turn is corrected, in one step of Undo, and the findings follow" {
  set_time_limit(2m)
  tab = open_wide(misheard_study())
  retype_turn(tab, "Ana, turn 2", misheard.replace("rnet", "café rent"))
  expect tab.count(css(".alert")) == 0
  tab.click("Save")
  for (phrase, hits) in [("rnet", 0), ("café rent", 1)] {
    tab.type("Search what participants said", phrase)
    expect tab.count(css(".hits li")) == hits
  }

  expect quotes_of(tab, "Rent") == ["The café rent is high", "Firm"]
  expect quotes_of(tab, "Bills") == ["high and the bills"]
  expect quotes_of(tab, "Sleep") == ["awake. […] I nap."]
  tab.click("Overlaps")
  expect tab.is_visible("Rent with Bills: 1") and not tab.is_visible("Rent with Sleep: 1")
  for control in ["Undo", "Transcripts"] { tab.click(control) }
  expect quotes_of(tab, "Rent") == ["The rnet is high", "Firm"] and tab.is_disabled("Undo")
  tab.click("Redo")
  tab.reload()
  expect quotes_of(tab, "Rent") == ["The café rent is high", "Firm"]
}

test "inserted words join only the passages that they're in, and aren't read for labels" {
  set_time_limit(2m)
  tab = open_wide(misheard_study())
  retype(tab, "is high", "is far too high", aim: "t is")
  tab.click("Save")
  retype(tab, "nap.", "nap. Rule one: sleep.", aim: " na")
  tab.click("Save")
  expect tab.texts(css(".speaker")) == ["Sam", "Ana", "Sam", "Ana"]
  expect saved_turn(tab, 3) == "I nap. Rule one: sleep."
  expect quotes_of(tab, "Rent") == ["The rnet is far too high", "Firm"]
  expect quotes_of(tab, "Bills") == ["high and the bills"]
  expect quotes_of(tab, "Sleep") == ["awake. […] I nap. Rule one: sleep."]
}

test "words can be deleted, but not the last of a passage or a turn" {
  set_time_limit(2m)
  tab = open_wide(misheard_study())
  retype(tab, "high and", "")
  tab.click("Save")
  expect saved_turn(tab, 1) == "The rnet is the bills keep me awake."
  for (words, emptied) in [("the bills", "1 passage (Bills)"), ("And then?", "the turn")] {
    retype(tab, words, "")
    expect tab.texts(css(".alert"))
      == ["That would leave {emptied} with no words. Type “[removed]” instead."]
    expect tab.is_disabled("Save")
    tab.click("Cancel")
  }

  expect quotes_of(tab, "Rent") == ["The rnet is", "Firm"]
    and quotes_of(tab, "Bills") == ["the bills"]
  tab.click("Overlaps")
  expect not tab.is_visible("Rent with Bills: 1")
  tab.click("In the same answer")
  expect tab.is_visible("Rent with Bills: 1") and tab.is_visible("Rent with Sleep: 1")
  tab.click("Undo")
  expect saved_turn(tab, 1) == misheard and tab.is_disabled("Undo")
}

test "the page says first that passages will be stretched and joined" {
  tab = open_wide(clinic_study())
  retype(tab, "Mill Road Clinic", "[clinic]")
  expect tab.texts(css(".alert")) == [
    "3 passages (Place, Work, Time) will be stretched to take in all the new words.",
    "2 passages (Place, Work) will be joined where they cover the same words, with all their codes and memos.",
  ]
  tab.click("Save")
  expect tab.count(css(".margin-note")) == 2
  open_note(tab, "Place")
  expect tab.texts(css(".applied .code-chip")) == ["Place", "Work"]
  expect tab.value("Memo on this passage") == "First\n\nSecond"
  expect tab.texts(css(".run.lit")) == ["[clinic]"]
  tab.click("Done")
  expect quotes_of(tab, "Time") == ["[clinic] now."]
}

test "the keys alone can correct the interviewer's turn" {
  tab = open_wide(misheard_study())
  tab.press_in("Sam, turn 3", "enter")
  for key in ["enter", "shift+tab", "shift+tab", "enter"] { tab.press(key) }
  expect tab.is_focused(field) and tab.value(field) == "And then?" and tab.is_disabled("Save")
  tab.type(field, "And now?")
  for key in ["tab", "tab", "enter"] { tab.press(key) }
  expect saved_turn(tab, 2) == "And now?" and tab.is_focused(css("#turn-2"))
  tab.press("ctrl+z")
  expect saved_turn(tab, 2) == "And then?"
}

test "a passage of one turn can be corrected, and keeps a memo that's only just been typed" {
  tab = open_wide(misheard_study())
  open_note(tab, "Sleep")
  expect not tab.is_visible("Correct these words")
  tab.click("Done")
  open_note(tab, "Bills")
  tab.type("Memo on this passage", "Gas")
  tab.click("Correct these words")
  tab.type(field, "high and the gas bills")
  tab.click("Save")
  expect quotes_of(tab, "Bills") == ["high and the gas bills", "Gas"]
}

test "words that another tab has changed are left alone, even if this tab didn't hear" {
  set_time_limit(2m)
  var theirs = misheard_study()
  theirs.edit_turns(
    correcting.retype(between(theirs, InterviewId(1), "rnet", "rnet"), misheard, "rent")
  )
  tab = open_wide(misheard_study())
  retype_turn(tab, "Ana, turn 2", misheard.replace("rnet", "net"))
  is_heard = each(true, false)
  tab.store(:unsent, "study", json.encode(theirs), is_heard: is_heard)
  if not is_heard { tab.click("Save") }
  expect tab.has_text(css(".alert"), "Another tab has changed") and tab.is_disabled("Save")
  expect tab.stored(:unsent, "study") == json.encode(theirs)
}

test "a passage that another tab has just made isn't stretched without a word" {
  var theirs = misheard_study()
  tag(edit theirs, InterviewId(1), "keep", "keep", "Worry")
  tab = open_wide(misheard_study())
  retype_turn(tab, "Ana, turn 2", misheard.replace("keep me", "leave us"))
  tab.store(:unsent, "study", json.encode(theirs), is_heard: false)
  tab.click("Save")
  expect tab.has_text(css(".alert"), "1 passage (Worry) will be stretched")
    and saved_turn(tab, 1) == misheard
  tab.click("Save")
  expect quotes_of(tab, "Worry") == ["leave us"]
}

test "a passage that's corrected gets the words that are added at its ends" {
  set_time_limit(2m)
  var study = Study("Safe")
  visit = paste(edit study, "Visit", "Sam: Why?\nAna: We are safe here.\nSam: Oh?\nAna: Yes.")
  tag(edit study, visit, "We", "are", "Home")
  tag(edit study, visit, "safe", "here.", "Safety", memo: "Firm")
  tab = open_wide(study)
  open_note(tab, "Safety")
  tab.click("Correct these words")
  tab.type(field, "not safe here.")
  expect tab.count(css(".alert")) == 0
  tab.click("Save")
  expect quotes_of(tab, "Safety") == ["not safe here.", "Firm"]
    and quotes_of(tab, "Home") == ["We are"]
  tab.click("Undo")
  expect tab.stored(:unsent, "study") == json.encode(study)
  for (words, typed, quote) in [
    ("safe", "not safe", "not safe here."),
    ("here.", "here. Not yet.", "not safe here. Not yet."),
  ] {
    tab.click("Transcripts")
    retype(tab, words, typed, aim: words[..2])
    tab.click("Save")
    expect quotes_of(tab, "Safety") == [quote, "Firm"] and quotes_of(tab, "Home") == ["We are"]
  }
}

test "words that are added at both ends stretch and join the passages that had a part" {
  var study = visit_study("Sam: Why?\nAna: We are safe here.\nSam: Oh?\nAna: Yes.")
  tag(edit study, InterviewId(1), "safe", "here.", "Safety", memo: "Firm")
  tag(edit study, InterviewId(1), "safe", "safe", "Word")
  tag(edit study, InterviewId(1), "here.", "Yes.", "Place")
  tab = open_wide(study)
  open_note(tab, "Safety")
  tab.click("Correct these words")
  tab.type(field, "not safe here. Ever.")
  expect tab.texts(css(".alert")) == [
    "2 passages (Word, Place) will be stretched to take in all the new words.",
    "2 passages (Word, Safety) will be joined where they cover the same words, with all their codes and memos.",
  ]
  tab.click("Save")
  for theme in ["Safety", "Word"] {
    expect quotes_of(tab, theme) == ["not safe here. Ever.", "Firm"]
  }

  expect quotes_of(tab, "Place") == ["not safe here. Ever. […] Yes."]
}

test "a passage that has outlasted its code is named by its memo, and can't be emptied" {
  var study = visit_study("Sam: Where?\nAna: At Mill Road now.\nSam: Oh?\nAna: Yes.")
  tag(edit study, InterviewId(1), "Mill", "Mill", "Place", memo: "Check")
  tag(edit study, InterviewId(1), "Yes.", "Yes.", "Place")
  tab = open_study(study, screen: "themes")
  for control in ["More", "Delete code"] { tab.click(control) }
  expect tab.has_text(css("dialog"), "It comes off 2 passages")
  for control in ["Delete", "Transcripts"] { tab.click(control) }
  expect tab.texts(css(".margin-note")) == ["Check"]
  retype_turn(tab, "Ana, turn 2", "At Road now.")
  expect tab.is_disabled("Save")
  expect tab.texts(css(".alert"))
    == ["That would leave 1 passage (memo “Check”) with no words. Type “[removed]” instead."]
}
