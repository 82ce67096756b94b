// Renames people in the first of three drawn interviews, each of which has three labels.
import ./evidence
import ./fixture { code, tag }
import ./interview { Interview, Role }
import ./overlap { Pair }
import ./report
import ./transcript { Turn }

const first = InterviewId(1)

type Who = interviewer | ana | bo | cy | di
type Cast = [[Who; 3]; 3]

fn roles_of(speakers: [Who]) -> Roles {
  var roles = Roles()
  for label, who in speakers {
    roles["L{label}"] = if who == :interviewer { :interviewer } else { :participant(who.name) }
  }

  roles
}

fn study_of(cast: Cast) -> Study {
  var study = Study("Drawn")
  for number, speakers in cast {
    turns = List.filled_by(3, label => Turn { speaker: "L{label}", text: "w{label} ana" })
    id = study.add_interview(Interview { title: "ana", turns, roles: roles_of(speakers) })
    for label in 0..3 {
      for path in ["Visits > V{number}", "L{label}"] {
        tag(edit study, id, "w{label}", "w{label}", path)
      }
    }
  }

  study
}

// Gives every question the same answer. Returns whether there was one.
fn save_answering(edit study: Study, roles: Roles, is_everywhere: Bool) -> Bool {
  var decisions = Decisions {}
  while next_question(study, first, roles, decisions) is some(asked) {
    if is_everywhere { decisions.everywhere.push(asked) } else { decisions.only_here.push(asked) }
  }

  save(edit study, first, "ana", roles, decisions)
  decisions != Decisions {}
}

fn overlaps(study: Study) -> List<(Pair, Int, Int)> {
  overlap.strengths(study.codebook, overlap.answers(evidence.excerpts(study)), :same_answer)
    .map((pair, strength) => (pair, strength.answers, strength.participants.size))
}

test "renaming someone everywhere, to a name that nobody has, changes no count" (cast: Cast) {
  before = study_of(cast)
  for label, role in roles_of(cast[0]) {
    :participant(name) = role else continue
    var study = copy before, roles = roles_of(cast[0])
    roles[label] = :participant(" Rosa ")
    was_asked = save_answering(edit study, roles, true)
    expect report.counts_csv(study) == report.counts_csv(before).replace(name, "Rosa")
    expect overlaps(study) == overlaps(before)
    expect was_asked == (cast.sum(speakers => roles_of(speakers).count((_, it) => it == role)) > 1)
  }
}

test "several people can be renamed at once, even to each other's names" (
  cast: Cast,
  typed: [Who; 3],
  is_everywhere: Bool,
) {
  var expected = cast
  for edit speakers in expected {
    for edit who in speakers {
      renamed = [0, 1, 2].first_where(
        label => cast[0][label] == who and typed[label] != who and typed[label] != :interviewer
      )
      if is_everywhere and who != :interviewer and renamed is some(label) { who = typed[label] }
    }
  }

  for label, who in typed {
    if who != cast[0][label] { expected[0][label] = who }
  }

  var study = study_of(cast)
  _ = save_answering(edit study, roles_of(typed), is_everywhere)
  expect study.interviews == study_of(expected).interviews
  expect study.codings == study_of(cast).codings
}

test "another spelling isn't a new name, and a name that's taken keeps its spelling" {
  (typed, people) = each(("ANA", "ana bo"), ("BO", "bo"))
  var study = study_of([[:ana, :ana, :ana], [:ana, :bo, :bo], [:bo, :bo, :bo]])
  var roles = roles_of([:ana, :ana, :ana])
  roles["L0"] = :participant(typed)
  expect save_answering(edit study, roles, true) == (typed == "BO")
  expect study.participants().join(" ") == people
}
