import ./evidence
import ./fixture { between, code, tag, visit_study }
import ./study { NoWords, Study }

const first = InterviewId(1)

// Each pair has some words of one turn, and what takes their place.
fn edits_of(study: Study, changes: [(Str, Str)]) -> TurnEdits {
  var edits = TurnEdits {}
  for (words, text) in changes {
    at = between(study, first, words, words)
    edits.splices.get_or_insert((first, at.start.turn), [])
      .push(Splice { start: at.start.offset, end: at.end.offset, text })
  }

  edits
}

test "passages that several splices join have their memos in the earlier reading order" {
  var study = visit_study("Sam: Where?\nAna: Mill Road or Park Lane")
  tag(edit study, first, "Road", "Lane", "Work", memo: "Third")
  tag(edit study, first, "Road", "Park", "Time")
  tag(edit study, first, "Mill", "Lane", "Place", memo: "Second")
  tag(edit study, first, "Mill", "Park", "Place", memo: "First")
  edits = edits_of(study, [("Mill Road", "here"), ("Park Lane", "there")])
  effects = study.effects_of(edits)
  expect effects.stretched.size == 3 and effects.joined.size == 4
  study.edit_turns(edits)
  expect study.codings.keys() == [between(study, first, "here or", "there")]
  expect study.codings.values()
    == [Coding { codes: Set.of(study.codebook.outline()), memo: "First\n\nSecond\n\nThird" }]
}

test "a passage that loses its part of a turn starts or ends in the next one along" {
  var study = visit_study("Sam: Why?\nAna: Wide awake.\nSam: And then?\nAna: I nap.")
  tag(edit study, first, "awake.", "I", "Sleep")
  study.edit_turns(edits_of(study, [(" awake.", ""), ("I ", "")]))
  expect study.codings.keys() == [between(study, first, "And", "then?")]
  expect evidence.quotes_for(evidence.excerpts(study), code(study, "Sleep")).is_empty()
}

test "passages that differ only in spacing are joined just if a change reaches them" {
  var study = visit_study("Sam: Why?\nAna: Well, the\u{3000}rent is high.")
  tag(edit study, first, "\u{3000}rent", "rent", "Rent", memo: "Spaced")
  tag(edit study, first, "rent", "rent", "Rent", memo: "Tight")
  tag(edit study, first, "rent", "is", "Rent", memo: "Long")
  study.edit_turns(edits_of(study, [("Well", "So")]))
  expect study.codings.map((_, coding) => coding.memo) == ["Spaced", "Tight", "Long"]
  study.edit_turns(edits_of(study, [("is ", "")]))
  expect study.codings.map((_, coding) => coding.memo) == ["Spaced\n\nTight\n\nLong"]
}

test "an edit that would leave a turn or a passage with no words changes nothing" {
  var study = visit_study("Sam: Why?\nAna: The rent is high.")
  tag(edit study, first, "rent", "rent", "Rent")
  before = copy study
  expect study.edit_turns(edits_of(before, [each(("Why?", ""), (" rent ", " "))])) fails NoWords {}
  expect study == before
}
