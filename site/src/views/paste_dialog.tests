import test_tabs { css }
import ../browsing {
  drag, give_code, open_small_study, open_study, open_whole_turn, paste_into_empty_study,
  saved_study,
}
import ../rules/interview { InterviewId }
import ../rules/study { Study }

with test_tabs

const field = "textarea"

test "a pasted transcript is added once its speakers are right" {
  tab = open_study(Study("Empty"))
  tab.click("Paste a transcript")
  tab.paste(css(field), "Only prose.")
  expect tab.has_text(css(".alert"), "No speakers") and tab.is_disabled("Add interview")
  tab.type(css(field), "Di: Rent.\nSam: Go on.")
  tab.type("Role of Sam", "Interviewer")
  expect tab.is_disabled("Add interview")
  tab.type("Role of Di", "Participant")
  tab.type("Name of Di", " ")
  expect tab.is_disabled("Add interview")
  tab.type("Name of Di", "Dinah")
  tab.press("escape")
  tab.click("Paste a transcript")
  tab.click("Add interview")
  expect tab.texts(css(".reader h2")) == ["Interview 1"]
  expect tab.texts(css(".speaker")) == ["Dinah", "Sam"]
  expect tab.texts(css(".uncounted .words")) == ["Go on."]
}

test "a file fills the form, and a name that's already known is pointed out" {
  tab = open_small_study()
  tab.click("Add a transcript")
  tab.add_file("Follow-up.txt", "text/plain", "I: And now?\nANA: Better.".bytes)
  tab.drop_files(css(field), ["Follow-up.txt"])
  expect tab.value("Title") == "Follow-up"
  expect tab.has_text(css(".same-person"), "the same person as the Ana")
}

test "an interview's speakers can be corrected, and it can be deleted and brought back" {
  tab = open_small_study()
  tab.click("Ana, turn 4")
  tab.click("Said by Interviewer")
  tab.click("Edit")
  tab.type("Name of Ana", "P1")
  tab.click("Save")
  expect tab.texts(css(".speaker")) == ["Interviewer", "P1", "Interviewer", "Interviewer"]
  tab.click("Edit")
  tab.click("Delete interview")
  tab.click("Delete")
  expect tab.texts(css(".interviews strong")) == ["Bo by phone", "Cy at work"]
  tab.click("Undo")
  expect tab.texts(css(".interviews small")) == ["4 passages", "2 passages", "0 passages"]
}

test "two nameless speakers who are made participants are two people" {
  tab = open_study(Study("Empty"))
  tab.click("Paste a transcript")
  tab.type(css(field), "Speaker 1: Rent.\nSpeaker 2: Bills.")
  tab.type("Role of Speaker 1", "Participant")
  expect tab.value("Name of Speaker 1") != tab.value("Name of Speaker 2")
}

test "two parents who differ only in their brackets are counted and quoted apart" {
  tab = paste_into_empty_study(
    "Sam: Who pays the rent? / Parent (mother): I do. / Parent (father): I never do. / Sam: Is it hard? / Parent (mother): Very. / Sam: And for you? / Parent (father): Not at all."
  )
  (mother, father) = ("Parent (mother)", "Parent (father)")
  expect tab.texts(css(".speaker")) == ["Sam", mother, father, "Sam", mother, "Sam", father]
  open_whole_turn(tab, "{mother}, turn 2")
  give_code(tab, "Rent")
  tab.click("Themes")
  expect tab.texts(css(".reach")) == ["Raised by 1 of 2 participants, in 1 quote."]
  expect tab.texts(css("blockquote")) == ["I do."]
}

test "a label with a ? or a ! isn't quoted as the participant's words" {
  tab = paste_into_empty_study(
    "Sam: Who pays? / Ana: I do. / Sam?: Is the rent too high? / Ana: Yes. / Sam: Why? / Ana: It rose. / Sam (Laughs!): That's robbery. / Ana: It is."
  )
  expect tab.texts(css(".speaker"))
    == ["Sam", "Ana", "Sam?", "Ana", "Sam", "Ana", "Sam (Laughs!)", "Ana"]
  tab.click("Edit")
  expect tab.value("Role of Sam?") == "left_out"
  expect tab.value("Role of Sam (Laughs!)") == "interviewer"
  tab.click("Cancel")
  last = css(".run", text: "It is.")
  drag(tab, css(".run", text: "I do."), 1.0, last, tab.bounding_box(last).width - 1.0)
  give_code(tab, "Rent")
  tab.click("Themes")
  for _ in 0..2 {
    expect tab.texts(css("blockquote")) == ["I do. […] Yes. […] It rose. […] It is."]
    tab.click("With context")
  }
}

test "a caption's markup and comments aren't anyone's words" {
  tab = paste_into_empty_study("""
    WEBVTT

    00:01.000 --> 00:02.000
    <v Sam>Why?</v>

    00:03.000 --> 00:05.000
    <v Ana>The rent is <i>high</i> and
    it keeps rising.</v>

    00:06.000 --> 00:08.000
    <v Ana>Gas &amp; light too.</v>

    NOTE she seems tired

    00:09.000 --> 00:10.000
    <v Sam>And?</v>

    00:11.000 --> 00:12.000
    <v Ana>No.</v>
    """)
  expect tab.texts(css(".speaker")) == ["Sam", "Ana", "Sam", "Ana"]
  expect tab.texts(css(".words"))
    == ["Why?", "The rent is high and it keeps rising. Gas & light too.", "And?", "No."]
}

test "a later aside doesn't make a third parent" {
  tab = paste_into_empty_study(
    "Sam: Who? / Parent (mother): Me. / Parent (father): No. / Sam: Why? / Parent (mother) (laughs): Habit. / Parent (father): True."
  )
  (mother, father) = ("Parent (mother)", "Parent (father)")
  expect tab.texts(css(".speaker")) == ["Sam", mother, father, "Sam", mother, father]
  expect tab.texts(css(".words")) == ["Who?", "Me.", "No.", "Why?", "Habit.", "True."]
  expect saved_study(tab).participants() == [mother, father]
}

test "numbered captions lose their style tags, and keep other tags and codes" {
  tab = paste_into_empty_study("""
    1
    00:00:01,000 --> 00:00:02,000
    Sam: Why?

    2
    00:00:03,000 --> 00:00:05,000
    Ana: <i>Rent</i> &amp; &quot;bills&quot;
    <laughs> mostly.

    3
    00:00:06,000 --> 00:00:07,000
    Sam: And?

    4
    00:00:08,000 --> 00:00:09,000
    Ana: No.
    """)
  expect tab.texts(css(".speaker")) == ["Sam", "Ana", "Sam", "Ana"]
  expect tab.texts(css(".words"))
    == ["Why?", "Rent & &quot;bills&quot; <laughs> mostly.", "And?", "No."]
}

test "a numbered speaker is named after the interview, and a stamp in her turn is dropped" {
  tab = paste_into_empty_study("""
    Speaker 1 (00:03):
    Why?

    Speaker 2 (00:09):
    Rent.

    (00:15)
    It rose.

    Speaker 1 (01:00:20):
    And?

    Speaker 2 (01:00:25):
    Bills.
    """)
  expect tab.texts(css(".speaker")) == ["Speaker 1", "Visit", "Speaker 1", "Visit"]
  visit = saved_study(tab).interviews[InterviewId(1)]
  expect visit.roles["Speaker 1"] == :interviewer
  expect visit.roles["Speaker 2"] == :participant("Visit")
  expect visit.turns.map(turn => turn.text) == ["Why?", "Rent.\nIt rose.", "And?", "Bills."]
}
