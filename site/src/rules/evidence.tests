import ./coding { Coding }
import ./fixture { code, paste, small_study, tag }
import ./interview { InterviewId }
import ./passage { Point }

fn who_raised(study: Study, name: Str) -> List<Text> {
  participants(excerpts(study), code(study, name))
}

fn quoted(study: Study, name: Str) -> List<Text> {
  quotes_for(excerpts(study), code(study, name)).map(quote => "{quote.participant}: {quote.text}")
}

test "a parent counts Ana once, though she raises both of its children" {
  expect who_raised(small_study(), "Money") == ["Ana", "Bo"]
  expect who_raised(small_study(), "Bills") == ["Ana"]
}

test "a passage with two of a parent's children is one quote for the parent" {
  var study = small_study()
  tag(edit study, InterviewId(1), "The rent", "high", "Bills > Heating")
  expect quoted(study, "Money")
    == ["Ana: The rent is high", "Ana: the bills keep me awake.", "Bo: My landlord wants more."]
}

test "a question inside a selection is left out, and one by itself is no evidence" {
  expect quoted(small_study(), "Sleep")[0] == "Ana: keep me awake. […] No. I nap at the café."
  expect who_raised(small_study(), "Loneliness").is_empty()
}

test "a turn stops being evidence when it's found to be the interviewer's" {
  var study = small_study()
  study.set_speaker(InterviewId(1), 1, "Interviewer")
  expect who_raised(study, "Money") == ["Bo"]
}

test "each of two participants in a passage gets their own words" {
  var study = Study("Pairs")
  both =
    paste(edit study, "A couple", "I: Why?\nDi: Cost.\nEd: Time.\nDi: That too.\nI: And?\nEd: No.")
  tag(edit study, both, "Why", "too.", "Reasons")
  expect quoted(study, "Reasons") == ["Di: Cost. […] That too.", "Ed: Time."]
}

test "every selection gives exactly the participant's part of it" {
  var study = Study("Every selection")
  interview = paste(edit study, "Ana", "I: xxx\nAna: abc\nI: xxx\nAna: def")
  theme = study.add_code("Theme")
  for from in 0..12 {
    for to in from..=12 {
      (start, end) =
        (Point { turn: from / 3, offset: from % 3 }, Point { turn: to / 3, offset: to % 3 })
      var coded = copy study
      coded.set_coding(Passage { interview, start, end }, Coding { codes: Set.of([theme]) })
      expect excerpts(coded).map(excerpt => excerpt.text).join("")
        == "xxxabcxxxdef"[from..to].replace("x", "")
    }
  }
}
