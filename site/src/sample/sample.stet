// An invented study, so that there's something to explore on a first visit. In interviews.txt, each
// interview has a title, its transcript, and then a line for each passage.
import ../rules/codebook { CodeId }
import ../rules/coding { Coding }
import ../rules/interview { Interview, InterviewId, guess_roles }
import ../rules/passage { Passage, Point }
import ../rules/study { Study }
import ../rules/transcript

const interviews: Str = embed "interviews.txt"

const themes: List<(Text, List<Text>)> = [
  ("Sleep", ["Daytime noise", "Never catching up", "Rituals"]),
  ("Home life", ["Childcare", "Missing out", "Drifting apart"]),
  ("Money", ["Night premium", "Feeling trapped"]),
  ("Rewards", ["The quiet", "No bosses", "Camaraderie"]),
  ("Getting home", []),
  ("Tiredness", []),
]

const memos: List<(Text, Text)> = [
  ("Money", "The premium draws people in, and then becomes the reason that they can't leave."),
  (
    "Getting home",
    "Two things are mixed here: driving while drowsy, and poor transport. Split it?",
  ),
  ("Tiredness", "Is this any different from Never catching up? Probably merge them."),
  ("Never catching up", "People talk about sleep as a debt."),
]

pub fn night_shifts() -> Study {
  var study = Study("Working nights")
  for (theme, children) in themes {
    _ = study.find_or_add_code(theme)
    for child in children { _ = study.find_or_add_code("{theme} > {child}") }
  }

  for (name, text) in memos { study.write_memo(code_named(study, name), 0, text) }
  for section in interviews.split_text("# ") {
    if not section.is_empty() { add_interview(edit study, section) }
  }

  study
}

fn add_interview(edit study: Study, section: Str) {
  (title, some(rest)) = section.cut('\n') else panic("an interview has a title")
  (spoken, some(passages)) = rest.cut_text("---") else panic("an interview has passages")
  turns = transcript.parse(spoken)
  id = study.add_interview(Interview { title, roles: guess_roles(title, turns), turns })
  for line in passages.trim().lines() { add_passage(edit study, id, line) }
}

// Reads a line such as "first words … last words | Code, Code | A memo".
fn add_passage(edit study: Study, interview: InterviewId, line: Str) {
  fields = line.split_text(" | ").list()
  (first, some(last)) = fields[0].cut_text(" … ") else panic("a passage has two ends")
  start = find(study.interviews[interview], first)
  var end = find(study.interviews[interview], last)
  end.offset += last.size
  names = fields[1].split(',').list().filter(name => not name.is_blank())
  codes = Set.of(names.map(name => code_named(study, name)))

  // allow(slow-guard): a passage has only a few codes.
  study.set_coding(Passage { interview, start, end }, Coding { codes, memo: fields.get(2) else "" })
}

fn find(interview: Interview, words: Str) -> Point {
  for turn, said in interview.turns {
    if said.text.find_bytes(words) is some(offset) { return Point { turn, offset } }
  }

  panic("a passage's words are in its transcript")
}

fn code_named(study: Study, name: Str) -> CodeId {
  study.codebook.find(name) else panic("the sample lists its codes")
}

test "the sample has six participants, and each passage runs forward" {
  study = night_shifts()
  expect study.participants() == ["Amara", "Dmitri", "Bernadette", "Kwame", "Lucía", "Theo"]
  expect study.codings.all(
    (it, _) => (it.start.turn, it.start.offset) < (it.end.turn, it.end.offset)
  )
}
