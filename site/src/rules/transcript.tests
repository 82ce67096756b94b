fn read_back(pasted: Str) -> Text {
  parse(pasted).map(turn => "{turn.speaker}={turn.text}").join("|")
}

test "each way of writing a label gives the same turns" {
  pasted = each(
    "Sam: Why?\nAna: Rent.",
    "Sam:Why?\r\n\r\n  Ana:\tRent.  \r\n",
    "Sam: Why?\rAna\u{a0}: Rent.",
    "Sam:\nWhy?\n\nAna:\nRent.",
    "**Sam:** Why?\n**Ana**: Rent.",
    "[00:01:02] Sam: Why?\n1:09 Ana: Rent.",
    "Sam (01:02): Why?\nAna [01:09]: Rent.",
    "Sam  0:03\nWhy?\n\nAna  0:09\nRent.",
    "Sam：Why?\nAna：Rent.",
    "WEBVTT\n\n1\n00:01.0 --> 00:02.0\n<v Sam>Why?</v>\n\n2\n00:02.0 --> 00:03.0\nAna: Rent.",
  )
  expect read_back(pasted) == "Sam=Why?|Ana=Rent."
}

test read_back {
  ""                                       => ""
  "Ana:\n\n"                               => ""
  "Ana:\n42."                              => "Ana=42."
  "Just some prose."                       => "Unlabeled=Just some prose."
  "Third visit\nAna: Yes."                 => "Unlabeled=Third visit|Ana=Yes."
  "Ana: It was\nlate.\n\nVery late."       => "Ana=It was late.\nVery late."
  "Ana: One.\nANA: Two."                   => "Ana=One. Two."
  "Ana: Well.\nThe thing is: rent."        => "Ana=Well. The thing is: rent."
  "Ana: Well.\nI left at 6:30\nhttps://example.com" => "Ana=Well. I left at 6:30 https://example.com"
  "Ana: Yes.\ninterviewer: Why?"           => "Ana=Yes.|interviewer=Why?"
  "Ana: Yes.\nDr. van Dijk: Why?"          => "Ana=Yes.|Dr. van Dijk=Why?"
  "Sam: Why?\nAna: Rent. Sam: Only that? Ana: Yes." => "Sam=Why?|Ana=Rent.|Sam=Only that?|Ana=Yes."
  "Sam: Why?\nAna: Rent.\nSam\nOnly that?" => "Sam=Why?|Ana=Rent.|Sam=Only that?"
}

test "the interviewer is still found when one of their labels is irregular" {
  label = each("Sam (laughing):", "Sam [softly]:", "12 Sam:", "3. Sam:", "Sam -", "Sam —", "Sam;")
  expect read_back("Sam: Why?\nAna: Rent.\n{label} Tell me this: how?")
    == "Sam=Why?|Ana=Rent.|Sam=Tell me this: how?"
}

test "a remark in brackets is its own speaker's" {
  pasted = each("Ana: Rent [Sam: so unfair] and bills.", "Ana:\nRent (SAM: so\nunfair) and bills.")
  expect read_back("Sam: Why?\n{pasted}") == "Sam=Why?|Ana=Rent|Sam=so unfair|Ana=and bills."
}

test "other brackets are left alone" {
  words = "You (Sam) know [laughs] it (note: all of it."
  expect read_back("Sam: Why?\nAna: {words}") == "Sam=Why?|Ana={words}"
}

type Speaker = interviewer | ana | bo

test "every word stays with its speaker" (script: List<(Speaker, u8)>) {
  pasted = script.map(((speaker, n)) => "{speaker.name}: word{n}").join("\n")
  said =
    parse(pasted).flat_map(turn => turn.text.words().list().map(word => "{turn.speaker}: {word}"))
  expect said.join("\n") == pasted
}

test "no text gives an empty turn" (pasted: Text) {
  expect parse(pasted).all(turn => not turn.text.is_empty())
}
