import test_tabs { css }
import ../browsing { open_small_study, open_study }
import ../rules/fixture { code, paste, small_study, tag }
import ../rules/interview { InterviewId }

with test_tabs

// A nested pair's square is blank, so a row has one entry for each theme outside its own branch.
const rows = "tbody tr:has(.theme-cell)"

test "the table, the ranking and the words all show where passages overlap" {
  tab = open_small_study(screen: "overlaps")
  expect tab.texts(css(rows))
    == ["Money 1 ·", "Rent · · ·", "Bills · 1 ·", "Sleep 1 · 1 ·", "Loneliness · · · ·"]
  expect tab.texts(css(".ranking li")) == ["Bills + Sleep 1 person", "Money + Sleep 1 person"]
  expect tab.texts(css("blockquote")) == ["… the bills keep me awake."]
  expect tab.texts(css(".stripe .stripe")) == ["keep me awake."]
}

test "main themes can be compared by the answer" {
  tab = open_small_study(screen: "overlaps")
  tab.click("In the same answer")
  tab.click("Rent with Bills: 1")
  expect tab.texts(css("blockquote")) == ["The rent is high … the bills keep me awake."]
  tab.click("Main themes only")
  expect tab.texts(css(rows)) == ["Money 2 ·", "Sleep 2 ·", "Loneliness · ·"]
  expect tab.texts(css("figcaption strong")) == ["Ana", "Bo"]
}

test "squares count answers, and the ranking counts people" {
  var study = small_study()
  tag(edit study, InterviewId(1), "café", "café", "Bills")
  tag(edit study, InterviewId(2), "sleep", "sleep", "Rent")
  tab = open_study(study, screen: "overlaps")
  expect tab.texts(css(rows))[3] == "Sleep 3 1 2 ·"
  expect tab.texts(css(".ranking li"))
    == ["Money + Sleep 2 people", "Bills + Sleep 1 person", "Rent + Sleep 1 person"]
  expect tab.texts(css(".strength")) == ["Together in 3 answers, from 2 participants."]
}

test "a study with no overlaps says so" {
  var study = small_study()
  study.remove_code(code(study, "Sleep"))
  expect open_study(study, screen: "overlaps").has_text(css("aside"), "No two themes meet yet.")
}

test "a pair from two people ranks above one that a single person keeps raising" {
  var study = small_study()
  tag(edit study, InterviewId(2), "sleep", "sleep", "Bills")
  di = paste(edit study, "Di", "I: So?\nDi: One.\nI: So?\nDi: Two.\nI: So?\nDi: Three.")
  for name in ["Noise", "Loneliness"] { tag(edit study, di, "One", "Three", name) }
  expect open_study(study, screen: "overlaps").texts(css(".ranking li"))
    == ["Bills + Sleep 2 people", "Money + Sleep 2 people", "Loneliness + Noise 1 person"]
}
