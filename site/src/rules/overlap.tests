import ./evidence
import ./fixture { code, small_study, tag }
import ./study { Study }

// Each pair, with its numbers of answers and of participants.
fn pairs(study: Study, closeness: Closeness) -> List<Text> {
  codes = study.codebook.codes
  strengths(study.codebook, answers(evidence.excerpts(study)), closeness)
    .map(
      (
        pair,
        it,
      ) => "{codes[pair.first].name}+{codes[pair.second].name} {it.answers} {it.participants.size}"
    )
    .sorted()
}

test "a parent shares its children's overlaps, but has none with them" {
  expect pairs(small_study(), :same_words) == ["Bills+Sleep 1 1", "Money+Sleep 1 1"]
}

test "themes in one answer needn't share words" {
  expect pairs(small_study(), :same_answer)
    == ["Bills+Sleep 1 1", "Money+Sleep 2 2", "Rent+Bills 1 1", "Rent+Sleep 2 2"]
}

test "passages that only touch, or share only a question, don't overlap" {
  var study = small_study()
  tag(edit study, InterviewId(2), " I ", "more. ", "Gap")
  tag(edit study, InterviewId(1), "Do you", "lonely?", "Prompt")
  expect pairs(study, :same_words) == pairs(small_study(), :same_words)
}

test "two answers from one person are one participant, and two overlaps in an answer are one" {
  var study = small_study()
  tag(edit study, InterviewId(1), "awake", "awake", "Rent")
  tag(edit study, InterviewId(1), "café", "café", "Rent")
  expect pairs(study, :same_words).has("Money+Sleep 2 1")
}
