// Remarks in brackets, in the middle of someone else's turn.
import ./samples { LabelStyle, RemarkStyle, after_question, read_back }

test "a remark in brackets is its own speaker's" {
  pasted = each("Ana: Rent [Sam: so unfair] and bills.", "Ana:\nRent (SAM: so\nunfair) and bills.")
  expect read_back("Sam: Why?\n{pasted}") == "Sam=Why?|Ana=Rent|Sam=so unfair|Ana=and bills."
}

test after_question {
  "Late (Sam: at\n6:30.)"                => "Ana=Late|Sam=at 6:30."
  "Rent [Sam: so [laughs] unfair] too."  => "Ana=Rent|Sam=so [laughs] unfair|Ana=too."
  "Rent (Sam (laughing): unfair) too."   => "Ana=Rent|Sam=unfair|Ana=too."
  "Rent [Sam: sad :( yes] too."          => "Ana=Rent|Sam=sad :( yes|Ana=too."
  "Rent\n[sighs] and [Sam: unfair] so."  => "Ana=Rent [sighs] and|Sam=unfair|Ana=so."
  "Rent. [Bo: Yes. Sam: Good.] More."    => "Ana=Rent.|Bo=Yes.|Sam=Good.|Ana=More."
  "Rent. [Bo: Yes.\nSam: Good.] More."   => "Ana=Rent.|Bo=Yes.|Sam=Good.|Ana=More."
  "Rent [Sam: unfair\nAna: Yes [sighs]." => "Ana=Rent|Sam=unfair|Ana=Yes [sighs]."
  "Rent [Int: unfair] [Note: a call]."   => "Ana=Rent|Int=unfair|Ana=[Note: a call]."
}

test "an interviewer's remark doesn't need the title that their turns have" {
  expect read_back("Sam (interviewer): Why?\nAna: Rent [Sam: unfair] too.")
    == "Sam (interviewer)=Why?|Ana=Rent|Sam (interviewer)=unfair|Ana=too."
}

test "other brackets are left alone" {
  words = "You (Sam) know [laughs] it (note: all of it."
  expect read_back("Sam: Why?\nAna: {words}") == "Sam=Why?|Ana={words}"
}

// A remark that's never closed.

test "a question's own punctuation doesn't hand it to a participant" {
  expect after_question("Rent (Bo: me too\nSam: Are you a) lonely or b) tired?")
    == "Ana=Rent|Bo=me too|Sam=Are you a) lonely or b) tired?"
}

// Speech that looks like part of a transcript's layout.
table Lookalike | text: Str {
  letters       | "Is it a) rent or B) bills?"
  numbers       | "Is it 10) rent or ii) bills?"
  smile         | "Good :) or good ;-)"
  more_than     | "Is it > half?"
  dash          | "ana - is it rent?"
  long_dash     | "bo — is it rent?"
  semicolon     | "ana; is it rent?"
  arrow         | "22:00 --> 06:00 most nights?"
  cyrillic      | "Вопрос вот в чём: почему?"
}

test "a labeled turn is all its speaker's, whatever was left open before it" {
  (style, words) = (each(LabelStyle.all), each(Lookalike.all).text)
  unclosed = each(RemarkStyle.all).opening.replace("#", "bo")
  pasted = "bo: Hello.\nana: Rent {unclosed}Yes.\n{style.pattern.replace("#", "Sam")}{words}"
  expect read_back(pasted) == "bo=Hello.|ana=Rent|bo=Yes.|Sam={words}"
}
