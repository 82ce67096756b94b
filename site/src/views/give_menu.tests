import csv
import json
import test_tabs { BrowserTab, css, in_row, role, wait }
import ../browsing {
  open_note, open_study, open_wide, pick_theme, quotes_of, select_words, tree_rows,
}
import ../rules/fixture { between, paste, tag, visit_study }
import ../rules/interview { InterviewId }
import ../rules/study { Study }

with test_tabs

const give_menu = "Give to another speaker"

// Lines two to four are read as one turn of Ana's.
const misread = """
  Interviewer: What worries you?
  Ana: The rent is high.
  Research assistant: So you feel trapped?
  Ana: No, I manage.
  Interviewer: And sleep?
  Ana: I nap.
  """

fn coded_study() -> Study {
  var study = Study("Misread")
  ana = paste(edit study, "Ana", misread)
  tag(edit study, ana, "The rent", "manage.", "Rent", memo: "Firm")
  tag(edit study, ana, "feel", "trapped", "Trapped")
  tag(edit study, ana, "I nap", "nap.", "Sleep")
  study
}

fn give(tab: BrowserTab, speaker: Str) {
  tab.click(give_menu)
  tab.click("Said by {speaker}")
}

fn turns(tab: BrowserTab) -> List<Text> {
  speakers = tab.texts(css(".speaker"))
  List.filled_by(
    speakers.size,
    turn => "{speakers[turn]}: {tab.texts(css("#turn-{turn} .run")).join("|")}",
  )
}

test "words that are given to the interviewer stop being evidence" {
  set_time_limit(2m)
  tab = open_wide(coded_study())
  expect tree_rows(tab) == ["Rent 1", "Trapped 1", "Sleep 1"]
  select_words(tab, "Research", "trapped")
  give(tab, "Interviewer")
  if each(false, true) { tab.reload() }
  expect turns(tab) == [
    "Interviewer: What worries you?",
    "Ana: The rent is high.",
    "Interviewer: Research assistant: So you|feel trapped|?",
    "Ana: No, I manage.",
    "Interviewer: And sleep?",
    "Ana: I nap.",
  ]
  expect tab.texts(css(".margin-note .code-chip")) == ["Rent", "Trapped", "Sleep"]
  expect tree_rows(tab) == ["Rent 1", "Trapped 0", "Sleep 1"]
  expect quotes_of(tab, "Rent") == ["The rent is high. […] No, I manage.", "Firm"]
  pick_theme(tab, "Trapped")
  expect tab.count(css("blockquote")) == 0
  pick_theme(tab, "Sleep")
  expect tab.texts(css("blockquote")) == ["I nap."]
}

test "the parts of a turn are separate answers, until one Undo joins them" {
  var study = Study("Misread")
  ana = paste(edit study, "Ana", misread)
  tag(edit study, ana, "The", "rent", "Costs")
  tag(edit study, ana, "I manage", "manage", "Coping")
  tab = open_wide(study)
  select_words(tab, "Research", "trapped")
  give(tab, "Interviewer")
  expect tree_rows(tab) == ["Costs 1", "Coping 1"]
  tab.click("Overlaps")
  tab.click("In the same answer")
  expect tab.count(css(".strength")) == 0
  tab.click("Undo")
  expect tab.texts(css(".strength")) == ["Together in 1 answer, from 1 participant."]
  tab.click("Transcripts")
  expect turns(tab).size == 4 and tab.is_disabled("Undo")
}

test "given words aren't joined to their speaker's turn, and two turns can't be given" {
  tab = open_wide(
    visit_study("Sam: Hello.\nAna: Hi.\nSam: Last one. Ana: why did you stay?\nAna: The pay.")
  )
  tab.type("Search what participants said", "stay")
  expect tab.count(css(".hits li")) == 1
  select_words(tab, "why", "stay")
  tab.click(give_menu)
  expect tab.texts(role(:menuitem)) == ["Said by Sam"]
  tab.click("Said by Sam")
  expect turns(tab)
    == ["Sam: Hello.", "Ana: Hi.", "Sam: Last one.", "Sam: why did you stay?", "Ana: The pay."]
  expect tab.count(css(".hits li")) == 0
  select_words(tab, "Hi", "one")
  expect tab.is_visible("Find or make a code") and not tab.is_visible(give_menu)
}

test "a quote has no gap between neighboring turns, on the page or in an export" {
  var study = Study("Neighbors")
  ana = paste(edit study, "Visit", "Sam: Why?\nAna: The rent.\nSam: It doubled.\nAna: I nap.")
  tag(edit study, ana, "The", "doubled.", "Rent")
  tab = open_study(study)
  for control in ["Sam, turn 3", "Said by Ana", "Themes"] { tab.click(control) }
  expect tab.texts(css("blockquote")) == ["The rent. It doubled."]
  for format in ["Markdown", "CSV"] {
    tab.click("Export")
    tab.click("Download quotes as {format}")
  }

  expect tab.downloads()[0].text().lines().has("> The rent. It doubled.")
  expect csv.rows(tab.downloads()[1].text(), ',')[1][2] == "The rent. It doubled."
}

test "a coded passage can be given away, with a memo that's only just been typed" {
  tab = open_wide(coded_study())
  open_note(tab, "Trapped")
  tab.type("Memo on this passage", "Leading")
  give(tab, "Interviewer")
  expect turns(tab)[2] == "Interviewer: feel trapped|?"
  expect tab.texts(css("#turn-2 :is(.code-chip, .memo)")) == ["Trapped", "Leading"]
}

test "an interview with no interviewer gets a new one, who takes nobody's label" {
  (label, added) = each(("Ana", "Interviewer"), ("INTERVIEWER", "Interviewer 2"))
  tab = open_wide(visit_study("{label}: Tired today. Lonely too? Never."))
  tab.click("Edit")
  tab.type("Role of {label}", "Participant")
  tab.click("Save")
  select_words(tab, "Lonely", "too")
  give(tab, "a new interviewer")
  expect turns(tab) == ["{label}: Tired today.", "{added}: Lonely too?", "{label}: Never."]
  expect tab.texts(css(".uncounted .words")) == ["Lonely too?"]
}

test "the menus offer a participant by her new name" {
  tab = open_wide(
    visit_study("Sam: Where?\nAna: At St Mary’s with Pérez.\nSam: And now?\nAna: 我住在北京。")
  )
  tab.click("Edit")
  tab.type("Name of Ana", "Rosa")
  for control in ["Save", "Sam, turn 1"] { tab.click(control) }
  expect tab.texts(role(:menuitemradio)) == ["Said by Sam", "Said by Rosa"]
  tab.click("Code this whole turn")
  give(tab, "Rosa")
  expect turns(tab)[0] == "Rosa: Where?"
}

test "the menus add a label only where two choices would read alike" {
  tab = open_wide(visit_study("Sam: Why?\nAna: Rent.\nDi: Bills.\nBo: Pay.\nCy: Sleep."))
  tab.click("Edit")
  for (label, name) in [("Di", "Ana"), ("Bo", "SAM"), ("Cy", "Rosa")] {
    tab.type("Name of {label}", name)
  }

  for control in ["Save", "Sam, turn 1"] { tab.click(control) }
  expect tab.texts(role(:menuitemradio))
    == ["Said by Sam", "Said by Ana (Ana)", "Said by Ana (Di)", "Said by SAM (Bo)", "Said by Rosa"]
}

test "the keys can give away a sentence from the search" {
  tab = open_wide(visit_study(misread))
  tab.type("Search what participants said", "trapped")
  tab.press_in(css(".hits button"), "enter")
  for key in ["shift+tab", "enter", "escape"] { tab.press(key) }
  expect tab.is_focused(give_menu)
  for key in ["enter", "enter"] { tab.press(key) }
  expect turns(tab)[2] == "Interviewer: Research assistant: So you feel trapped?"
}

// "No, I " is now where "I nap." was.
fn divided_elsewhere() -> Text {
  var study = coded_study()
  study.give_words(between(study, InterviewId(1), "Research", "trapped"), "Interviewer")
  json.encode(study)
}

type Act = code | memo | give | whole_turn

test "a tab that missed a division doesn't change the words that are now in a passage's place" {
  set_time_limit(2m)
  tab = open_wide(coded_study())
  act = each(Act.all)
  if act == :whole_turn { tab.click("Ana, turn 4") } else { open_note(tab, "Sleep") }
  tab.store(:unsent, "study", divided_elsewhere(), is_heard: false)
  match act {
    :code => tab.click(role(:option, "Rent"))
    :memo => tab.type("Memo on this passage", "Naps")
    :give => give(tab, "Interviewer")
    :whole_turn => tab.click("Said by Interviewer")
  }

  wait(1s)
  expect tab.stored(:unsent, "study") == divided_elsewhere()
  expect turns(tab).size == 6 and not tab.is_visible(give_menu)
}

test "an open split keeps its cards when another tab divides a turn" {
  tab = open_wide(coded_study())
  pick_theme(tab, "Sleep")
  tab.click("Split")
  tab.click(in_row("I nap.", "Pile 1"))
  tab.store(:unsent, "study", divided_elsewhere())
  expect tab.texts(css(".passage-card p span")) == ["I nap."]
  expect tab.texts(css(".pile .badge")) == ["1", "0", "0"]
}
