import ./transcript

fn guessed(pasted: Str) -> Text {
  roles = guess_roles("Tuesday", transcript.parse(pasted.replace("|", "\n")))
  roles.map((speaker, role) => "{speaker}={describe(role)}").join(" ")
}

fn describe(role: Role) -> Text {
  match role {
    :interviewer => "asks"
    :participant(name) => name
    :left_out => "out"
  }
}

test guessed {
  ""                                    => ""
  "Some prose."                         => "Unlabeled=out"
  "Ana: A diary."                       => "Ana=Ana"
  "Ana: Hello.|INTERVIEWER 2: Tell me." => "Ana=Ana INTERVIEWER 2=asks"
  "Ana: Hello.|Sam: Why?|Ana: Rent.|Sam: Only that?" => "Ana=Ana Sam=asks"
  "Sam: Tell me.|Ana: Rent.|Sam: Go on.|Ana: Bills." => "Sam=asks Ana=Ana"
  "I1: Go on.|P1: Rent.|I2: Go on."     => "I1=asks P1=P1 I2=asks"
  "Q: Why?|A: Rent."                    => "Q=asks A=Tuesday"
  "Date: 3 May|I: Why?|P7: Rent.|I: And?|P7: Bills." => "Date=out I=asks P7=P7"
}

test "an interviewer who's named in a header isn't taken for a participant" {
  pasted = "Interviewer: Sam Lee|Sam: Tell me.|Ana: Rent.|Sam: Go on.|Ana: Bills."
  expect guessed(pasted) == "Interviewer=asks Sam=asks Ana=Ana"
}

test "two nameless participants are told apart" {
  expect guessed("I: Why?|Speaker 2: Rent.|Speaker 3: Bills.")
    == "I=asks Speaker 2=Tuesday (Speaker 2) Speaker 3=Tuesday (Speaker 3)"
}

test "a note on a label doesn't make another participant" {
  pasted = "Sam: Why?|Ana: Rent.|Sam (Laughs): So lonely.|Ana (Laughs): No.|".repeat(2)
  expect guessed(pasted) == "Sam=asks Ana=Ana Sam (Laughs)=asks Ana (Laughs)=Ana"
}

test "a colon that comes twice in the questions doesn't make a participant" {
  expect guessed("Sam: One more|thing: you seem lonely.|Ana: No.|".repeat(2))
    == "Sam=asks thing=out Ana=Ana"
}

table Variant | pattern: Str {
  plain       | "#:"
  noted       | "# (Laughs):"
  continued   | "# [CONT'D]:"
  close_noted | "#(laughing):"
  bracketed   | "[#]:"
  dashed      | "- #:"
  captioned   | ">> #:"
  italic      | "*#*:"
  wrapped     | "#: One more\nthing:"
  clause      | "#: Well.\nThe point is:"
}

test "two people are an interviewer and one participant, however their labels vary" (
  script: List<(Bool, Variant)>,
) {
  (label, name) = each(("Ana", "Ana"), ("P", "Tuesday"))
  var pasted = "Sam: asked.\n{label}: answered.\n".repeat(2)
  for (is_sam, variant) in script {
    (speaker, word) = if is_sam { ("Sam", "asked") } else { (label, "answered") }
    pasted.add("{variant.pattern.replace("#", speaker)} {word}.\n")
  }

  turns = transcript.parse(pasted)
  whole = Interview { title: "Tuesday", roles: guess_roles("Tuesday", turns), turns }
  expect whole.participants() == [name]
  expect not whole.turns.any(
    it => it.text.contains("asked") and whole.participant(it.speaker) == name
  )
}

test "a note can be all that tells two people apart" {
  expect guessed("Sam (interviewer): Go on.|Sam: Rent.") == "Sam (interviewer)=asks Sam=Sam"
  expect guessed("I: Why?|Jo (York): Rent.|Jo (Hull): Bills.")
    == "I=asks Jo (York)=Jo (York) Jo (Hull)=Jo (Hull)"
}

test "an interviewer and a participant can differ only in their brackets" {
  pasted = "Speaker (male): Who pays?|Speaker (female): I do.|Speaker (male): Why?|Speaker (female): It rose."
  expect guessed(pasted) == "Speaker (male)=asks Speaker (female)=Tuesday"
}

test "asides and times in brackets tell nobody apart" {
  pasted = each(
    "Sam: Why?|Ana (quietly): Rent.|Sam (laughs): And?|Ana: Bills.|Sam: And?|Ana (crying): No.",
    "Sam (00:03): Why?|Ana (00:09): Rent.|Sam (00:20): And?|Ana (00:25): Bills.",
  )
  expect guessed(pasted) == "Sam=asks Ana=Ana"
}

test "a voice that the transcriber couldn't place is nobody's evidence" {
  pasted = "Sam: Who pays?|P1: I do.|P?: I never do.|Sam: Why?|P1: It rose.|P?: Not mine."
  expect guessed(pasted) == "Sam=asks P1=P1 P?=out"
  turns = transcript.parse(pasted.replace("|", "\n"))
  expect turns.filter(it => it.speaker == "P1").map(it => it.text) == ["I do.", "It rose."]
}
