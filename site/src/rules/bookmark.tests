import ./correcting
import ./fixture { between, small_study }
import ./interview { InterviewId }

test "a bookmark is lost when its words change, even to others of the same size" {
  var study = small_study()
  (rent, nap) =
    (between(study, InterviewId(1), "rent", "rent"), between(study, InterviewId(1), "nap", "nap"))
  (changed, later) = (Bookmark(rent, study), Bookmark(nap, study))
  study.edit_turns(correcting.retype(rent, study.interviews[rent.interview].turns[1].text, "rnet"))
  expect changed.passage_in(study) is none and later.passage_in(study) == nap
}
