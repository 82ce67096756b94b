import ./fixture { between, code, paste, small_study, tag }

test "someone who's interviewed twice is one participant" {
  var study = small_study()
  _ = paste(edit study, "Ana again", "I: And now?\nANA: Better.")
  expect study.participants() == ["Ana", "Bo", "Cy"]
}

test "two speakers of one interview who are given the same name are one participant" {
  var study = Study("Two labels")
  id = paste(edit study, "Di", "I: Why?\nDi: Rent.\nDinah: Bills.")
  var interview = copy study.interviews[id]
  interview.roles["Di"] = :participant("Di Pérez")
  interview.roles["Dinah"] =
    :participant(each("DI PÉREZ", " di pe\u{301}rez", "Di  Pérez", "Di\u{a0}Pérez"))
  if each(true, false) {
    study.describe_interview(id, "Di", interview.roles)
  } else {
    study.remove_interview(id)
    _ = study.add_interview(interview)
  }

  expect study.participants() == ["Di Pérez"]
}

test "an edited name takes another interview's spelling, but can change its own" {
  var study = small_study()
  var roles = copy study.interviews[InterviewId(1)].roles
  roles["Ana"] = :participant("ANA")
  study.describe_interview(InterviewId(1), "First", roles)
  expect study.participants() == ["ANA", "Bo", "Cy"]
  roles["Ana"] = :participant("cy ")
  study.describe_interview(InterviewId(1), "First", roles)
  expect study.participants() == ["Cy", "Bo"]
}

test "a path makes only the codes that are missing" {
  var study = small_study()
  deposit = try study.find_or_add_code("money >rent> > Deposit")
  expect study.codebook.path(deposit) == "Money › Rent › Deposit"
  expect study.codebook.codes.size == 6
  expect study.find_or_add_code(" > ") is none
}

test "removing a code keeps a passage that has a memo, and forgets one that has nothing left" {
  var study = small_study()
  study.remove_code(code(study, "Rent"))
  expect study.codings.size == 5
  expect study.codings[between(study, InterviewId(1), "The rent", "high")]
    == Coding { memo: "Said with a sigh" }
}

test "a code that's moved keeps its memos, in order" {
  var study = small_study()
  rent = code(study, "Rent")
  for index, text in ["First", "Second"] { study.write_memo(rent, index, text) }
  home = study.add_code("Home")
  study.move_code(rent, home)
  expect study.codebook.path(rent) == "Home › Rent"
  expect study.codebook.codes[rent].memos.map(memo => memo.text) == ["First", "Second"]
}

test "removing an interview takes only its own passages" {
  var study = small_study()
  study.remove_interview(InterviewId(1))
  expect study.codings.size == 2 and study.participants() == ["Bo", "Cy"]
}

test "a study reads back from its JSON" {
  expect json.try_decode<Study>(json.encode(small_study())) == small_study()
}

test "a passage that had both merged codes has the target once, and keeps its memo" {
  var study = small_study()
  tag(edit study, InterviewId(1), "The rent", "high", "Bills", memo: "Both")
  study.merge_codes(code(study, "Rent"), code(study, "Bills"))
  expect study.passages_with(code(study, "Bills")).size == 3
  expect study.codings[between(study, InterviewId(1), "The rent", "high")]
    == Coding { codes: Set.of([code(study, "Bills")]), memo: "Both" }
}

test "merging a pile back undoes a split" {
  var study = small_study()
  rent = code(study, "Rent")
  pile = study.split_off(rent, study.passages_with(rent)[1..], "Landlords", rent)
  expect study.passages_with(pile) == [between(study, InterviewId(2), "My landlord", "more.")]
  study.merge_codes(pile, rent)
  expect study.codings == small_study().codings
}

test "a word processor's apostrophe doesn't make a second participant" {
  var study = Study("Twice")
  _ = paste(edit study, "Typed", "I: Why?\nO'Neil: Rent.")
  _ = paste(edit study, "Pasted", "I: And now?\nO’Neil: Bills.")
  expect study.participants() == ["O'Neil"]
}

// Ways to type what a page draws, or all but draws, as `shown`.
table Glyph   | shown: Str | typed: Str {
  capital     | "e"        | "E"
  accent      | "é"        | "e\u{301}"
  apostrophe  | "'"        | "’"
  hyphen      | "-"        | "\u{2011}"
  two_spaces  | " "        | "  "
  narrow      | " "        | "\u{202f}"
  ideographic | " "        | "\u{3000}"
  zero_width  | ""         | "\u{200b}"
  direction   | ""         | "\u{200e}"
  soft_hyphen | ""         | "\u{ad}"
}

test "two names are one person's, or one code's, just when they look the same" (
  first: List<Glyph>,
  other: List<Glyph>?,
) {
  second = other else first
  shown = "A" + first.map(it => "{it.shown}n").join("")
  typed = "A" + second.map(it => "{it.typed}n").join("")
  look_the_same = shown == "A" + second.map(it => "{it.shown}n").join("")
  var study = Study("Names")
  for name in [shown, typed] { _ = paste(edit study, name, "I: Why?\nP: Rent.") }
  expect (study.participants().size == 1) == look_the_same
  _ = study.add_code(shown)
  expect (study.codebook.name_error(typed) == :taken) == look_the_same
}

type Step = money | rent | sleep | home | deposit | mood

test "every code that a path makes holds the one that it gives" (steps: List<Step>) {
  before = small_study()
  var study = copy before
  given = study.find_or_add_code(steps.map(step => step.name).join(" > "))
  expect (given is none) == steps.is_empty()
  for id, _ in study.codebook.codes {
    expect before.codebook.codes.has(id) or study.codebook.is_within(try given, id)
  }
}

test "a code's own name gives that code, and can start a path" (first: Step, rest: List<Step>) {
  name = ([first] + rest).map(step => step.name).join(" > ") + " costs"
  var study = small_study()
  id = study.add_code(name)
  expect study.find_or_add_code(name) == id
  child = try study.find_or_add_code("{name} > New")
  expect study.codebook.lineage(child) == [child, id]
}
