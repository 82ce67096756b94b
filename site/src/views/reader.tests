import test_tabs { BrowserTab, css, wait }
import ../browsing { drag, open_small_study, open_study }
import ../rules/fixture { paste }
import ../rules/study { Study }

with test_tabs

// Drags from just inside the start of one element to just inside the end of another.
fn select(tab: BrowserTab, from: Str, to: Str) {
  drag(tab, from, 12.0, to, tab.bounding_box(to).width - 12.0)
}

fn run(words: Str) -> Text { css(".run", text: words) }

test "a drag over a question and other passages selects whole words" {
  tab = open_small_study()
  select(tab, run("and"), run("No. I nap at the café."))
  expect tab.texts(css(".run.lit")).join(" ")
    == "and the bills keep me awake. Do you feel lonely ? No. I nap at the café."
  expect tab.texts(css(".credit")) == ["Counts for Ana. The words in italics are left out."]
}

test "a drag inside a passage starts a new one, and the next drag leaves nothing of it" {
  tab = open_small_study()
  drag(tab, run("The rent is high"), 50.0, run("The rent is high"), 10.0)
  expect tab.texts(css(".run.lit")) == ["The rent"]
  select(tab, run("What worries you?"), run("What worries you?"))
  expect tab.texts(css(".run.lit")) == ["What worries you?"]
  tab.press("escape")
  expect tab.count(css(".run.lit")) == 0 and tab.is_disabled("Undo")
}

test "a selection after wide characters lands on the right word" {
  var study = Study("Accents")
  _ = paste(edit study, "Zoë", "I: Why?\nZoë: 🏠🏠🏠 déjà été à côté, a b c high")
  tab = open_study(study)
  answer = css("#turn-1 .run")
  tab.point_at(answer, tab.bounding_box(answer).width - 12.0, 8.0)
  tab.double_click(answer)
  wait(1s)
  expect tab.texts(css(".run.lit")) == ["high"]
}

test "a click where passages overlap opens the shorter one" {
  tab = open_small_study()
  tab.click(run("feel lonely"))
  wait(1s)
  expect tab.texts(css(".run.lit")) == ["feel lonely"]
}

test "a selection that's made without the mouse is offered a button" {
  tab = open_small_study()
  tab.click("Cy at work")
  tab.press("ctrl+a")
  wait(1s)
  tab.click("Code the selection")
  expect tab.texts(css(".run.lit")) == ["Any worries?", "None at all."]
}

test "a passage far down a transcript is scrolled into view" {
  var study = Study("Long")
  _ = paste(edit study, "Di", "I: And?\nDi: Yes.\n".repeat(40) + "I: So?\nDi: Finally.")
  tab = open_study(study)
  tab.type("Search what participants said", "finally")
  tab.click(css(".hits button"))
  wait(1s)
  expect 0.0 < tab.bounding_box(css(".run.lit")).y < 780.0
}
