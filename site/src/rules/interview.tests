// The roles that a transcript's speakers start out with.
import ./reading/samples { LabelStyle, Note, Position, Speaker }
import ./transcript { parse }

fn guessed(pasted: Str) -> Text {
  roles = guess_roles("Tuesday", parse(pasted.replace("|", "\n")))
  roles.map((speaker, role) => "{speaker}={describe(role)}").join(" ")
}

fn describe(role: Role) -> Text {
  match role {
    :interviewer => "asks"
    :participant(name) => name
    :left_out => "out"
  }
}

// Each word, with what its speaker counts as.
fn with_roles(pasted: Str) -> List<(Role, Text)> {
  turns = parse(pasted)
  roles = guess_roles("Visit", turns)
  turns.flat_map(turn => turn.text.words().list().map(word => (roles[turn.speaker], "{word}")))
}

fn Position.written(self, label: Str, words: Str) -> Text {
  match self {
    :own_line => "\n{label}: {words}"
    :after_sentence => " {label}: {words}"
    :remark => " [{label}: {words}]"
  }
}

// Who's the interviewer, and what a participant is called.

test guessed {
  ""                                    => ""
  "Some prose."                         => "Unlabeled=out"
  "Ana: A diary."                       => "Ana=Ana"
  "Ana: Hello.|INTERVIEWER 2: Tell me." => "Ana=Ana INTERVIEWER 2=asks"
  "Ana: Hello.|Sam: Why?|Ana: Rent.|Sam: Only that?" => "Ana=Ana Sam=asks"
  "Sam: Tell me.|Ana: Rent.|Sam: Go on.|Ana: Bills." => "Sam=asks Ana=Ana"
  "I1: Go on.|P1: Rent.|I2: Go on."     => "I1=asks P1=P1 I2=asks"
  "Q: Why?|A: Rent."                    => "Q=asks A=Tuesday"
  "Date: 3 May|I: Why?|P7: Rent.|I: And?|P7: Bills." => "Date=out I=asks P7=P7"
}

test "an interviewer who's named in a header isn't taken for a participant" {
  pasted = "Interviewer: Sam Lee|Sam: Tell me.|Ana: Rent.|Sam: Go on.|Ana: Bills."
  expect guessed(pasted) == "Interviewer=asks Sam=asks Ana=Ana"
}

test "two nameless participants are told apart" {
  expect guessed("I: Why?|Speaker 2: Rent.|Speaker 3: Bills.")
    == "I=asks Speaker 2=Tuesday (Speaker 2) Speaker 3=Tuesday (Speaker 3)"
}

test "a colon that comes twice in the questions doesn't make a participant" {
  expect guessed("Sam: One more|thing: you seem lonely.|Ana: No.|".repeat(2))
    == "Sam=asks thing=out Ana=Ana"
}

table Variant | pattern: Str {
  plain       | "#:"
  noted       | "# (Laughs):"
  continued   | "# [CONT'D]:"
  close_noted | "#(laughing):"
  bracketed   | "[#]:"
  dashed      | "- #:"
  captioned   | ">> #:"
  italic      | "*#*:"
  wrapped     | "#: One more\nthing:"
  clause      | "#: Well.\nThe point is:"
}

test "two people are an interviewer and one participant, however their labels vary" (
  script: List<(Bool, Variant)>,
) {
  (label, name) = each(("Ana", "Ana"), ("P", "Tuesday"))
  var pasted = "Sam: asked.\n{label}: answered.\n".repeat(2)
  for (is_sam, variant) in script {
    (speaker, word) = if is_sam { ("Sam", "asked") } else { (label, "answered") }
    pasted.add("{variant.pattern.replace("#", speaker)} {word}.\n")
  }

  turns = parse(pasted)
  whole = Interview { title: "Tuesday", roles: guess_roles("Tuesday", turns), turns }
  expect whole.participants() == [name]
  expect not whole.turns.any(
    it => it.text.contains("asked") and whole.participant(it.speaker) == name
  )
}

// Labels with brackets.

test "a note on a label doesn't make another participant" {
  pasted = "Sam: Why?|Ana: Rent.|Sam (Laughs): So lonely.|Ana (Laughs): No.|".repeat(2)
  expect guessed(pasted) == "Sam=asks Ana=Ana Sam (Laughs)=asks Ana (Laughs)=Ana"
}

test "asides and times in brackets tell nobody apart" {
  pasted = each(
    "Sam: Why?|Ana (quietly): Rent.|Sam (laughs): And?|Ana: Bills.|Sam: And?|Ana (crying): No.",
    "Sam (00:03): Why?|Ana (00:09): Rent.|Sam (00:20): And?|Ana (00:25): Bills.",
  )
  expect guessed(pasted) == "Sam=asks Ana=Ana"
}

test "a note can be all that tells two people apart" {
  expect guessed("Sam (interviewer): Go on.|Sam: Rent.") == "Sam (interviewer)=asks Sam=Sam"
  expect guessed("I: Why?|Jo (York): Rent.|Jo (Hull): Bills.")
    == "I=asks Jo (York)=Jo (York) Jo (Hull)=Jo (Hull)"
}

test "an interviewer and a participant can differ only in their brackets" {
  pasted = "Speaker (male): Who pays?|Speaker (female): I do.|Speaker (male): Why?|Speaker (female): It rose."
  expect guessed(pasted) == "Speaker (male)=asks Speaker (female)=Tuesday"
}

test "two people who are told apart are two participants, whatever they say" {
  notes = Note.all.filter(it => it != :nothing)
  (one, other) = (each(notes), each(notes))
  if one.says == other.says { return }
  words = each(
    "I do.",
    "I'm the only\nparent\nwho pays.",
    "It's the\nparent - teacher evening.",
    "Late.\nParent 6:30\nor so.",
  )
  turns = parse("Sam: Who?\nParent{one.text}: {words}\nParent{other.text}: Not me.\n".repeat(2))
  visit = Interview { title: "Visit", roles: guess_roles("Visit", turns), turns }
  expect visit.participants() == ["Parent{one.text}", "Parent{other.text}"]
  expect turns[1].text == words.replace("\n", " ")
}

// Labels with a "?" or a "!".

test "a voice that the transcriber couldn't place is nobody's evidence" {
  pasted = "Sam: Who pays?|P1: I do.|P?: I never do.|Sam: Why?|P1: It rose.|P?: Not mine."
  expect guessed(pasted) == "Sam=asks P1=P1 P?=out"
  turns = parse(pasted.replace("|", "\n"))
  expect turns.filter(it => it.speaker == "P1").map(it => it.text) == ["I do.", "It rose."]
}

test "a label that ends in ? is a speaker of its own, who isn't counted" {
  name = each("Sam", "Ana", "Interviewer", "Parent", "Parent (mother)", "Ana (Laughs)")
  written = each(
    "\n{each(LabelStyle.all).pattern.replace("#", "{name}?")}Oh?",
    each(Position.all).written("{name}?", "Oh?"),
  )
  cast = ["Interviewer", "Sam", "Parent (mother)", "Parent (father)", "Ana (Laughs)", "Ana"]
  opening = cast.map(label => "\n{label}: Yes.").join("")
  pasted = "{opening}{written}".repeat(3)
  expect parse(pasted).count(it => it == Turn { speaker: "{name}?", text: "Oh?" }) == 3
  expect with_roles(pasted)
    == (with_roles(opening.repeat(3))[..cast.size] + [(Role.left_out, "Oh?")]).repeat(3)
}

table Exclamation | text: Str {
  nothing         | ""
  question        | "?"
  shout           | "!"
  both            | "?!"
}

test "a ? or a ! in a label's brackets doesn't change whose its words are" (
  script: List<(Speaker, Note, Exclamation, Position)>,
) {
  var plain = "interviewer: Go on.\nana: Yes.\nbo (mother): Yes.\n".repeat(2), marked = copy plain
  for number, (speaker, note, mark, position) in script {
    label = "{speaker.name}{note.text}"
    with_mark = label.replace(")", "{mark.text})").replace("]", "{mark.text}]")
    plain.add("\nQ: Go on." + position.written(label, "word{number}."))
    marked.add("\nQ: Go on." + position.written(with_mark, "word{number}."))
  }

  expect "{with_roles(marked)}".replace("?", "").replace("!", "") == "{with_roles(plain)}"
}
