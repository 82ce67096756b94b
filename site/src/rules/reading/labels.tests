// What counts as a label at the start of a line.
import ./samples { LabelStyle, RemarkStyle, after_question, read_back }

// The forms of a label.

test "each way of writing a label gives the same turns" {
  pasted = each(
    "Sam: Why?\nAna: Rent.",
    "Sam:Why?\r\n\r\n  Ana:\tRent.  \r\n",
    "Sam: Why?\rAna\u{a0}: Rent.",
    "Sam:\nWhy?\n\nAna:\nRent.",
    "**Sam:** Why?\n**Ana**: Rent.",
    "[00:01:02] Sam: Why?\n1:09 Ana: Rent.",
    "Sam (01:02): Why?\nAna [01:09]: Rent.",
    "Sam  0:03\nWhy?\n\nAna  0:09\nRent.",
    "Sam：Why?\nAna：Rent.",
    "WEBVTT\n\n1\n00:01.0 --> 00:02.0\n<v Sam>Why?</v>\n\n2\n00:02.0 --> 00:03.0\nAna: Rent.",
  )
  expect read_back(pasted) == "Sam=Why?|Ana=Rent."
}

test read_back {
  "Ana: One.\nANA: Two."                   => "Ana=One. Two."
  "Ana: Well.\nThe thing is: rent."        => "Ana=Well. The thing is: rent."
  "Ana: Yes.\ninterviewer: Why?"           => "Ana=Yes.|interviewer=Why?"
  "Ana: Yes.\nDr. van Dijk: Why?"          => "Ana=Yes.|Dr. van Dijk=Why?"
  "Sam: Why?\nAna: Rent.\nSam\nOnly that?" => "Sam=Why?|Ana=Rent.|Sam=Only that?"
  "I1: Why?\nP1: Rent.\nI1:20 pounds?"     => "I1=Why?|P1=Rent.|I1=20 pounds?"
}

test "the interviewer is still found when one of their labels is irregular" {
  label = each("Sam (laughing):", "Sam [softly]:", "12 Sam:", "3. Sam:", "Sam -", "Sam —", "Sam;")
  expect read_back("Sam: Why?\nAna: Rent.\n{label} Tell me this: how?")
    == "Sam=Why?|Ana=Rent.|Sam=Tell me this: how?"
}

// Whose label it takes to be a speaker.

table NamePart | text: Str {
  first        | "Samuel"
  title        | "Dr. Lee"
  nickname     | "\"Sam\""
  particle     | "Jan van"
  surname      | "Lee,"
  team         | "(Research Team)"
  job          | "| Lead"
}

test "a speaker of two turns is found, whatever their name" (
  parts: [NamePart?; 5],
  style: LabelStyle,
) {
  name = (parts.filter_map(part => part.map(it => "{it.text}")) + ["Jones"]).join(" ")
  (theirs, hers) = (style.pattern.replace("#", name), style.pattern.replace("#", "Ana"))
  expect read_back("{theirs}Why?\n{hers}Rent.\n{theirs}Oh.") == "{name}=Why?|Ana=Rent.|{name}=Oh."
}

test "an interviewer is found whose label is long, or comes just once" {
  sam = "Dr. Sam Lee (Research Fellow, UCL)"
  expect read_back("{sam}: Why?\nAna: Rent.\n{sam}: Lonely?")
    == "{sam}=Why?|Ana=Rent.|{sam}=Lonely?"
  expect after_question("Rent.\nSecond interviewer: Lonely?")
    == "Ana=Rent.|Second interviewer=Lonely?"
  expect after_question("Rent. No. Interviewer: Lonely?") == "Ana=Rent. No.|Interviewer=Lonely?"
  expect after_question("Rent (Interviewer: oh?) too.") == "Ana=Rent|Interviewer=oh?|Ana=too."
  expect after_question("Rent.\n<v.loud Sam>Lonely?</v>") == "Ana=Rent.|Sam=Lonely?"
}

test "someone who's labeled as an interviewer needs no other turn" {
  label = each("Interviewer", "INTERVIEWER 2", "Second interviewer", "Co-moderator")
  (turn, remark) = (each(LabelStyle.all), each(RemarkStyle.all))
  written = each(
    "\n{turn.pattern}Oh?\nAna:",
    " {turn.pattern}Oh? Ana:",
    " {remark.opening}Oh?{remark.closing}",
  )
  expect after_question("Rent.{written.replace("#", label)} Yes.")
    == "Ana=Rent.|{label}=Oh?|Ana=Yes."
}

test "a label that can't be seen doesn't make one of every blank line" {
  expect read_back("\u{200b}:\nAna: One.\n\nTwo.") == "Unlabeled=\u{200b}:|Ana=One.\nTwo."
}

// Speech that looks like a label.

test "a long clause, or one about an interviewer, isn't a label" {
  words = each("So then I went to see Dr Smith: no luck.", "I told the researcher: no.")
  expect after_question("Well.\n{words}") == "Ana=Well. {words}"
}

// A missed label is the worse mistake, and the researcher is shown each speaker that was found.
test "speech that can't be told from a label gets a speaker of its own" {
  expect read_back("Ana: Just one\nthing: rent.") == "Ana=Just one|thing=rent."
  expect read_back("Ana: I left.\nAround 6:30\nit rained.")
    == "Ana=I left.|Around=Around 6:30 it rained."
}

test "a question can start with the name of whoever is asked" {
  expect read_back("Ana 0:03\nHello.\n\nSam 0:09\nAna - are you lonely?")
    == "Ana=Hello.|Sam=Ana - are you lonely?"
}

test "a question that's only a name isn't a label" {
  words = each(
    "Sam?",
    "Sam!",
    "Sam? - no.",
    "Sam?; no.",
    "When? 6:30",
    "Really? [00:12:03]",
    "Is it the rent?: no.",
  )
  expect read_back("Sam: Who?\nSam?: Who?\nAna: Well.\n{words}")
    == "Sam=Who?|Sam?=Who?|Ana=Well. {words}"
}
