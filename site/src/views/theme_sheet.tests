import json
import test_tabs { BrowserTab, css }
import ../browsing { open_study, quotes, quotes_of, select_words, tree_rows }
import ../rules/fixture { homes_study, tag }
import ../rules/interview { InterviewId }
import ../rules/study { Study }

with test_tabs

const switch = "With context"
const visit = InterviewId(1)
const widened_rent = "The flat is damp. The rent is high, and it keeps rising. I work Sundays now."

fn open_with_context(study: Study) -> BrowserTab {
  tab = open_study(study, screen: "themes")
  tab.click(switch)
  tab
}

test "the switch widens a quote from the keyboard, saves nothing, and is off after a reload" {
  tab = open_study(homes_study(), screen: "themes")
  saved = tab.stored(:unsent, "study")
  expect not tab.is_checked(switch) and quotes(tab) == ["it keeps rising.", "Firm"]
  tab.press_in(switch, "space")
  expect tab.is_checked(switch) and quotes(tab) == [widened_rent, "Firm"]
  expect tab.texts(css(".context"))
    == ["The flat is damp. The rent is high, and", "I work Sundays now."]
  expect tab.stored(:unsent, "study") == saved and tab.is_disabled("Undo")
  tab.reload()
  expect not tab.is_checked(switch) and quotes(tab) == ["it keeps rising.", "Firm"]
}

test "the switch stays on from theme to theme, and context can be in the speaker's next turn" {
  var study = homes_study()
  tag(edit study, visit, "is damp.", "The rent", "Home")
  tag(edit study, visit, "Nobody", "sleeps.", "Sleep")
  tag(edit study, visit, "My son", "My son", "Health")
  tag(edit study, visit, "may leave.", "leave.", "Moving")
  tab = open_with_context(study)
  expect quotes_of(tab, "Home") == ["We moved in May. {widened_rent}"]
  expect quotes_of(tab, "Sleep") == ["I work Sundays now. Nobody sleeps. My son coughs!"]
  expect quotes_of(tab, "Health") == ["Nobody sleeps. My son coughs! Is it the walls?"]
  expect quotes_of(tab, "Moving") == ["Is it the walls? We may leave."]
  tab.click("Visit")
  expect tab.texts(css(".run.lit")) == ["may leave."]
}

test "two quotes that read alike stay two, and no count or other screen changes" {
  var study = homes_study()
  tag(edit study, visit, "The rent", "The rent", "Rent")
  tag(edit study, visit, "I work", "now.", "Work")
  tab = open_study(study, screen: "themes")
  is_on = each(false, true)
  if is_on { tab.click(switch) }
  expect tab.texts(css(".reach")) == ["Raised by 1 of 1 participant, in 2 quotes."]
  expect tree_rows(tab) == ["Rent 1", "Work 1"]
  expect quotes(tab).join("|")
    == if is_on { "{widened_rent}|{widened_rent}|Firm" } else { "The rent|it keeps rising.|Firm" }
  expect tab.texts(css(".who, .quote .code-chip")) == ["Ana", "Rent", "Rent"]
  tab.click("Split")
  expect tab.has_text(css("dialog"), "it keeps rising.") and not tab.has_text(css("dialog"), "damp")
  tab.click("Cancel")
  tab.click("Overlaps")
  expect tab.texts(css("tbody tr:has(.theme-cell)")) == ["Rent ·", "Work ·"]
  tab.click("In the same answer")
  expect tab.is_visible("Rent with Work: 1")
  tab.click("Participants")
  tab.click("Ana on Rent: 2")
  expect quotes(tab) == ["The rent", "it keeps rising.", "Firm"]
}

test "context follows a correction, and Undo takes that back and leaves the switch on" {
  set_time_limit(2m)
  tab = open_with_context(homes_study())
  tab.resize(1600, 900)
  tab.click("Transcripts")
  select_words(tab, "da", "mp.")
  tab.click("Correct these words")
  expect tab.value("Change them to") == "damp."
  tab.type("Change them to", "cold.")
  for control in ["Save", "Themes"] { tab.click(control) }
  expect quotes(tab)[0] == widened_rent.replace("damp.", "cold.")
  for _ in 0..2 { tab.click(switch) }
  tab.press("ctrl+z")
  expect quotes(tab)[0] == widened_rent and tab.is_checked(switch)
}

test "context never has the interviewer's words, even once a turn is found to be theirs" {
  var study = homes_study()
  tag(edit study, visit, "We moved", "sleeps.", "Rent")
  tab = open_with_context(study)
  expect tab.texts(css(".context"))[0] == "My son coughs!"
  study.set_speaker(visit, 2, "Sam")
  tab.store(:unsent, "study", json.encode(study))
  expect quotes(tab) == ["We moved in May. {widened_rent} Nobody sleeps.", widened_rent, "Firm"]
}

test "a widened quote goes when another tab takes away its speaker or its interview" {
  var study = homes_study()
  tab = open_with_context(study)
  if each(false, true) { study.remove_interview(visit) } else { study.set_speaker(visit, 1, "Sam") }
  tab.store(:unsent, "study", json.encode(study))
  expect quotes(tab).is_empty() and tab.is_visible("No participant’s words have this code yet.")
}
