import ./fixture { code, paste, small_study }

const first = InterviewId(1)

fn edits_of(take texts: List<(Field, Text)>) -> FieldEdits {
  FieldEdits { texts: Map.of_pairs(texts) }
}

test "two labels, two participants and two codes can each swap names" {
  var study = small_study()
  (rent, bills) = (code(study, "Rent"), code(study, "Bills"))
  study.edit_fields(edits_of([
    (:label(first, "Ana"), "Interviewer"),
    (:label(first, "Interviewer"), "Ana"),
    (:participant("Ana"), "BO"),
    (:participant("Bo"), "Ana"),
    (:code_name(rent), "Bills"),
    (:code_name(bills), "Rent"),
  ]))
  changed = study.interviews[first]
  expect changed.turns[..2].map(turn => (turn.speaker, changed.roles[turn.speaker]))
    == [("Ana", :interviewer), ("Interviewer", :participant("BO"))]
  expect study.participants() == ["BO", "Ana", "Cy"] and code(study, "Bills") == rent
}

test "a name that's taken, in any spelling, changes nothing" {
  var study = small_study()
  (field, name) = each(
    (Field.participant("Ana"), "bo"),
    (Field.label(first, "Ana"), "INTERVIEWER"),
    (Field.code_name(code(study, "Rent")), "sleep"),
  )
  expect study.edit_fields(edits_of([(:study_title, "New"), (field, name)])) fails NameClash { .. }
  expect study == small_study()
}

test "labels can be alike in two interviews, or if they were already" {
  var study = small_study(), twins = copy study.interviews[first]
  twins.roles["ANA"] = :left_out
  _ = study.add_interview(twins)
  expect edits_of([(:label(first, "Ana"), "Bo")]).clashes(study).is_empty()
}

test "a participant can't take the label of a speaker who has no role" {
  var study = Study("Edited by hand")
  _ = paste(edit study, "Visit", "Sam: Why?\nAna: Rent.")
  study.set_speaker(first, 0, "Di")
  expect study.edit_fields(edits_of([(:label(first, "Ana"), "Di")])) fails NameClash { .. }
}
