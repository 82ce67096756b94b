// Labels in the middle of a line.
import ../transcript { parse }
import ./samples { LabelStyle, Speaker, after_question, credited, read_back }

test read_back {
  "Sam: Why?\nAna: Rent. Sam: Only that? Ana: Yes." => "Sam=Why?|Ana=Rent.|Sam=Only that?|Ana=Yes."
}

test "a question that runs on from an answer isn't part of it" {
  pasted = each(
    "**Sam:** Why?\n**Ana:** Rent. **Sam:** Lonely?",
    "Sam (01:02): Why?\nAna (01:09): Rent. Sam (01:12): Lonely?",
    "Sam: Why?\nAna: Rent.Sam: Lonely?",
    "Sam: Why?\nAna: Rent.\u{2028}Sam: Lonely?",
  )
  expect read_back(pasted) == "Sam=Why?|Ana=Rent.|Sam=Lonely?"
}

test "a full stop inside a label or a word doesn't start a turn" {
  expect read_back("Dr. Lee: Lonely?\nLee: No.") == "Dr. Lee=Lonely?|Lee=No."
  expect read_back("Q: In the U.S.A: why?\nA: Rent.") == "Q=In the U.S.A: why?|A=Rent."
  expect read_back("Q: Which? a: rent?\nA: Yes.") == "Q=Which? a: rent?|A=Yes."
}

test "a time in an unusual form doesn't hide a label after a sentence" {
  expect after_question("Rent. (Ha) Sam (10:32 AM): Lonely?") == "Ana=Rent. (Ha)|Sam=Lonely?"
}

// What comes between two turns. The `mark` ends a sentence of the first.
table Seam       | mark: Str | gap: Str {
  line           | ""        | "\n"
  soft_line      | ""        | "\u{b}"
  page           | ""        | "\u{c}"
  line_separator | ""        | "\u{2028}"
  full_stop      | "."       | " "
  no_space       | "?"       | ""
  quotation      | ".’"      | " "
  cut_off        | "-"       | " "
  aside          | " (ha)"   | " "
  ideographic    | "。"      | ""
}

test "a label is found in any style and case, however the turn before it ends" (
  script: List<(Speaker, LabelStyle, Bool, Seam)>,
) {
  var said = Speaker.all.map(speaker => "{speaker.name}: Hello."), pasted = said.join("\n") + "\n"
  for number, (speaker, style, is_capitals, seam) in script {
    label: Text = if is_capitals { speaker.name.upper_ascii() } else { speaker.name }
    text = "It was word{number}{seam.mark}"
    pasted.add("{style.pattern.replace("#", label)}{text}{seam.gap}")
    said.append(credited(speaker.name, text))
  }

  expect parse(pasted).flat_map(turn => credited(turn.speaker, turn.text)) == said
}
