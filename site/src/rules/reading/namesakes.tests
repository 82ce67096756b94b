// Brackets after a name, which may be an aside or may tell two speakers apart.
import ../transcript { parse }
import ./samples { LabelStyle, Note, Position, credited, read_back }

test "a known speaker is found, whatever is in brackets beside their name" {
  sam = each("Sam", "Sam (interviewer)", "Sam [Moderator]")
  note = each("(01:02)", "[00:01:02]", "(10:32 AM)", "[00:01 - 00:05]")
  label = each("Sam{note}", "Sam {note}", "{note}Sam")

  // An ordinary label is a speaker of its own, since it may be another Sam's.
  found = if label is "Sam (01:02)" | "Sam [00:01:02]" { "Sam" } else { sam }
  expect read_back("{sam}: Why?\nAna: Rent.\n{label}: Oh?") == "{sam}=Why?|Ana=Rent.|{found}=Oh?"
}

test "a time inside the brackets neither hides a label nor tells speakers apart" {
  pasted = "Jo (mother, 0:03): I do.\nJo (father, 0:09): Not me.\nJo (mother, 0:12): No."
  expect read_back(pasted) == "Jo (mother)=I do.|Jo (father)=Not me.|Jo (mother)=No."
  expect read_back(pasted.replace("father", "mother")) == "Jo=I do. Not me. No."
}

table Stamp | text: Str {
  nothing   | ""
  minutes   | " (00:0#)"
  clock     | " (10:3# AM)"
}

// Which of three labels.
type Three = Size where it < 3

test "brackets tell speakers apart just if they differ, and the name never comes without one" (
  notes: [Note; 3],
  script: List<(Three, Position, Stamp)>,
) {
  are_apart = Set.of(notes.map(it => it.says)).size > 1 and not notes.has(:nothing)
  labels = notes.map(it => if are_apart or not it.is_small { "Parent{it.text}" } else { "Parent" })
  var pasted = "", said = List<Text>()
  for style in [each(LabelStyle.all), LabelStyle.plain] {
    for who, note in notes {
      pasted.add("\nSam: Why?\n{style.pattern.replace("#", "Parent{note.text}")}Yes.")
      said += ["Sam: Why?", "{labels[who]}: Yes."]
    }
  }

  for number, (who, position, stamp) in script {
    // A time on the clock hides a capitalized aside, such as "(Laughs)".
    time = if stamp == :clock and not (are_apart or notes[who].is_small) { "" } else { stamp.text }
    label = "Parent{notes[who].text}{time.replace("#", "{number % 10}")}"
    pasted.add(match position {
      :own_line => "\nSam: Why?\n{label}: word{number}"
      :after_sentence => "\nSam: Why? {label}: word{number}"
      :remark => "\nSam: Why? \{{label}: word{number}}"
    })

    said += ["Sam: Why?", "{labels[who]}: word{number}"]
  }

  turns = parse(pasted)
  expect turns.flat_map(turn => credited(turn.speaker, turn.text)).join("|").lower_ascii()
    == said.join("|").lower_ascii()
}
