// A small study whose figures can be worked out by hand.
import ./codebook { CodeId }
import ./coding { Coding }
import ./interview { Interview, InterviewId, guess_roles }
import ./passage { Passage, Point }
import ./study { Study }
import ./transcript

pub const ana_transcript = """
  Interviewer: What worries you?
  Ana: The rent is high and the bills keep me awake.
  Interviewer: Do you feel lonely?
  Ana: No. I nap at the café.
  """

pub fn paste(edit study: Study, title: Str, pasted: Str) -> InterviewId {
  turns = transcript.parse(pasted)
  study.add_interview(Interview { title, roles: guess_roles(title, turns), turns })
}

// Its one interview is called "Visit", and nothing is coded.
pub fn visit_study(pasted: Str) -> Study {
  var study = Study("Visits")
  _ = paste(edit study, "Visit", pasted)
  study
}

pub fn code(study: Study, name: Str) -> CodeId {
  study.codebook.find(name) else panic("there's no such code")
}

// The passage that begins with the words `from`, and ends with the words `to`.
pub fn between(study: Study, interview: InterviewId, from: Str, to: Str) -> Passage {
  end = point_of(study.interviews[interview], to)
  Passage {
    interview,
    start: point_of(study.interviews[interview], from),
    end: Point { turn: end.turn, offset: end.offset + to.size },
  }
}

fn point_of(interview: Interview, words: Str) -> Point {
  for turn, said in interview.turns {
    if said.text.find_bytes(words) is some(offset) { return Point { turn, offset } }
  }

  panic("nobody said that")
}

pub fn tag(
  edit study: Study,
  interview: InterviewId,
  from: Str,
  to: Str,
  path: Str,
  memo: Str = "",
) {
  passage = between(study, interview, from, to)
  var codes = copy (study.codings.get(passage)?.codes else Set())
  codes.add(study.find_or_add_code(path) else panic("the path is blank"))
  study.set_coding(passage, Coding { codes, memo })
}

// Ana raises both kinds of Money. Her Sleep passage runs over a question, and Loneliness is only
// ever the interviewer's word.
pub fn small_study() -> Study {
  var study = Study("Worries")
  ana = paste(edit study, "Ana at home", ana_transcript)
  bo = paste(
    edit study,
    "Bo by phone",
    "Interviewer: And you?\nBo: My landlord wants more. I sleep well.",
  )
  _ = paste(edit study, "Cy at work", "Interviewer: Any worries?\nCy: None at all.")
  tag(edit study, ana, "The rent", "high", "Money > Rent", memo: "Said with a sigh")
  tag(edit study, ana, "the bills", "awake.", "Money > Bills")
  tag(edit study, ana, "keep me", "café.", "Sleep")
  tag(edit study, ana, "feel", "lonely", "Loneliness")
  tag(edit study, bo, "My landlord", "more.", "Rent")
  tag(edit study, bo, "I sleep", "well.", "Sleep")
  study
}

// Three passages each have a part of the clinic's name.
pub fn clinic_study() -> Study {
  var study = Study("Places")
  ana = paste(edit study, "Visit", "Sam: Where?\nAna: At Mill Road Clinic now.")
  tag(edit study, ana, "Mill", "Road", "Place", memo: "First")
  tag(edit study, ana, "Road", "Clinic", "Work", memo: "Second")
  tag(edit study, ana, "Clinic", "now.", "Time")
  study
}

// The last line had the wrong label, so Ana has two turns in a row.
pub fn homes_study() -> Study {
  var study = Study("Homes")
  visit = paste(
    edit study,
    "Visit",
    """
      Sam: What is home like?
      Ana: We moved in May. The flat is damp. The rent is high, and it keeps rising. I work Sundays now. Nobody sleeps.
      Sam: My son coughs! Is it the walls? We may leave.
      """,
  )
  study.set_speaker(visit, 2, "Ana")
  tag(edit study, visit, "it keeps", "rising.", "Rent", memo: "Firm")
  study
}
