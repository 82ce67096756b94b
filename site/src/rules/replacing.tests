import ./backup
import ./coding { Coding }
import ./evidence
import ./fixture { between, clinic_study, code, paste, tag }
import ./interview { Interview, Role }
import ./passage { Passage, Point }
import ./snapping
import ./transcript { Turn }

fn replaced(within: Study, phrase: Str, replacement: Str) -> Study {
  var changed = copy within
  replace_in(edit changed, Plan(within, matches(within, phrase), replacement))
  changed
}

test "replacing stretches and joins passages, as correcting does" {
  study = replaced(clinic_study(), "mill road clinic", "[clinic]")
  expect study.codings.keys()
    == ["[clinic]", "now."].map(last => between(study, InterviewId(1), "[clinic]", last))
  expect study.codings.values() == [
    Coding { codes: Set.of([code(study, "Place"), code(study, "Work")]), memo: "First\n\nSecond" },
    Coding { codes: Set.of([code(study, "Time")]) },
  ]
}

test "a phrase is compared as a name is, and never crosses turns" {
  var study = Study("Places")
  id = paste(
    edit study,
    "Visit",
    "Sam: Where?\nAna: At St Mary’s with Pérez.\nSam: And now?\nAna: 我住在北京。",
  )
  expect matches(study, "st mary's").map(it => it.shown.join("|")) == ["At |St Mary’s| with Pérez."]
  expect matches(study, "Perez").is_empty() and matches(study, "Where? At").is_empty()
  expect replaced(study, "北京", "某市").interviews[id].turns[3].text == "我住在某市。"
  expect replaced(study, "北京", " a city ").interviews[id].turns[3].text == "我住在 a city 。"
}

test "a name that has the phrase twice is one match, and takes the capitals that were typed" {
  var study = Study("Twice")
  _ = paste(edit study, "Visit", "Sam: Why?\nLi Li: Rent.")
  expect matches(study, "li").map(it => it.shown.join("|")) == ["|Li| |Li|", "|Li| |Li|"]
  expect replaced(study, "li", "LI ").participants() == ["LI LI"]
}

test "a match in a long turn is shown with the whole words that are near it" {
  var study = Study("Long")
  _ = paste(edit study, "Visit", "Sam: {"beforehand ".repeat(9)}Ana{" afterwards".repeat(9)}")
  expect matches(study, "ana")[0].shown
    == ["…{"beforehand ".repeat(5)}", "Ana", "{" afterwards".repeat(5)}…"]
}

table Word | text: Str {
  name     | "Ana"
  owner    | "ANA’s"
  surname  | "Li"
  comma    | "li,"
  unspaced | "叫Ana"
  other    | "café"
}

type Line = List<Word> where 1 <= it.size <= 4

data Tag { from: Size, start: Size, to: Size, end: Size }
  where from <= to < 3 and start < 20 and end < 20

fn spelled(line: Line) -> Text { line.map(word => word.text).join(" ") }

// Every name, title and memo has `named` in it, even a silent participant's and a merged code's.
fn drawn_study(named: Str, lines: [Line], tags: [Tag]) -> Study {
  var study = Study(named), roles = Map<Text, Role>()
  for n in 0..4 {
    roles["{named} {n}"] = if n == 1 { :interviewer } else { :participant("{named} {n}") }
  }

  turns = List.filled_by(3, n => Turn { speaker: "{named} {n}", text: spelled(lines[n]) })
  interview = study.add_interview(Interview { title: named, turns, roles })
  (theme, merged) = (study.add_code("{named} theme"), study.add_code("{named} merged"))
  study.write_memo(merged, 0, named)
  study.merge_codes(merged, theme)
  for n, it in tags {
    (start, end) =
      (Point { turn: it.from, offset: it.start }, Point { turn: it.to, offset: it.end })
    passage = snapping.to_whole_words(Passage { interview, start, end }, turns) else continue
    study.set_code(passage, study.add_code("{named} {n}", parent: theme), true)
    study.set_memo(passage, "({named} {n})")
  }

  study
}

fn participant_counts(study: Study) -> List<Int> {
  study.codebook.outline().map(theme => evidence.participants(evidence.excerpts(study), theme).size)
}

fn memo_count(study: Study) -> Int { study.codings.values().sum(coding => coding.memo.count("(")) }

test "replacing every match leaves none in a backup, and changes no theme's participants" (
  named: Line,
  lines: [Line; 3],
  tags: List<Tag>,
  has_surname: Bool,
) {
  phrase = if has_surname { "ana li" } else { "ana" }
  before = drawn_study(spelled(named), lines, tags)
  after = replaced(before, phrase, "Zoë")
  expect not backup.write(after).lower_ascii().contains(phrase)
  expect backup.read(backup.write(after)) == after
  expect participant_counts(after) == participant_counts(before)
  expect evidence.excerpts(after).all(excerpt => excerpt.turn != 1)
  expect memo_count(after) == memo_count(before)
}
