// A dozen interviews of an hour each, with 1,200 passages under 60 codes.
import json
import test_tabs { css }
import ./browsing { give_code, open_study, open_whole_turn, paste_into_empty_study, tree_rows }
import ./rules/fixture { paste }
import ./rules/passage { Passage, Point }
import ./rules/study { Study }

pub fn large_study() -> Study {
  var study = Study("Large")
  answer = "It’s hard to say, but the rent went up. ".repeat(13)
  for person in 0..12 {
    interview =
      paste(edit study, "Visit {person}", "I: And then?\nP{person}: {answer}\n".repeat(100))
    for n in 0..100 {
      (turn, offset) = (n / 2 * 4 + 1, n % 2 * 84)
      passage = Passage {
        interview,
        start: Point { turn, offset },
        end: Point { turn, offset: offset + 125 },
      }

      leaf = (n + person) % 50
      code = study.find_or_add_code("Theme {leaf % 10} > Code {leaf}") else panic("it isn't blank")
      study.set_code(passage, code, true)
    }
  }

  study
}

test "every screen works on a study of full size" with test_tabs {
  set_time_limit(3m)
  tab = open_study(large_study())
  expect tree_rows(tab)[0] == "Theme 0 12"
  open_whole_turn(tab, "P0, turn 4")
  give_code(tab, "Code 0")
  tab.click("Done")
  tab.click("Themes")
  expect tab.texts(css(".reach")) == ["Raised by 12 of 12 participants, in 121 quotes."]
  tab.click("Overlaps")
  expect tab.texts(css(".strength")) == ["Together in 60 answers, from 6 participants."]
  tab.click("Participants")
  expect tab.is_visible("P0 on Theme 0: 11")
}

test "speakers can be corrected in a study of full size, and after a failed save" with test_tabs {
  set_time_limit(3m)
  var study = large_study()
  _ = paste(edit study, "Again", "I: And now?\nP0: Better.")
  tab = open_study(study)
  tab.set_storage_full(true)
  tab.click(css("#turn-1 .margin-note", showing: "Code 0"))
  for control in ["Give to another speaker", "Said by I", "Edit"] { tab.click(control) }
  tab.type("Name of P0", "Rosa")
  for control in ["Save", "Rename everywhere"] { tab.click(control) }
  tab.set_storage_full(false)
  tab.store(:unsent, "study", json.encode(large_study()))
  tab.click("Keep this tab’s version")
  tab.reload()
  expect tab.count(css(".turn")) == 201
  tab.click("Participants")
  expect tab.is_visible("Rosa on Theme 0: 9") and tab.is_visible("Rosa on Theme 1: 10")
}

test "words can be corrected, and 1,200 matches replaced, in a study of full size" with test_tabs {
  set_time_limit(3m)
  tab = open_study(large_study())
  open_whole_turn(tab, "P0, turn 2")
  tab.click("Correct these words")
  tab.type("Change them to", "[removed]")
  for control in ["Save", "Study menu", "Replace across the study"] { tab.click(control) }
  tab.type("Phrase", "and then")
  tab.type("Replacement", "What next")
  tab.press("enter")
  for control in ["Page 48", "Match 1200: Visit 11, turn 199 (I)"] { tab.click(control) }
  expect tab.is_visible("1,200 matches, 1,199 ticked.")
  tab.click("Replace ticked")
  expect tab.texts(css(":is(#turn-0, #turn-1) .run")) == ["What next?", "[removed]"]
  expect tree_rows(tab)[0] == "Theme 0 12"
  saved = try tab.stored(:unsent, "study")
  expect saved.count("What next?") == 1199 and saved.count("And then?") == 1
}

test "1,200 quotes are shown and exported with context" with test_tabs {
  set_time_limit(3m)
  var study = large_study()
  themes = study.codebook.children(none)
  for theme in themes[1..] { study.move_code(theme, themes[0]) }
  tab = open_study(study, screen: "themes")
  for control in ["With context", "Export", "Download quotes as CSV"] { tab.click(control) }
  expect tab.texts(css(".reach")) == ["Raised by 12 of 12 participants, in 1,200 quotes."]

  // Each passage is three sentences. Half of them start an answer, and so gain just one more.
  sentence = "It’s hard to say, but the rent went up."
  shown = tab.texts(css("blockquote"))
  expect shown.count(quote => quote == "{sentence} ".repeat(4).trim()) == 600
  expect shown.count(quote => quote == "{sentence} ".repeat(5).trim()) == 600
  expect tab.downloads()[0].text().count(sentence) == 600 * 9
}

test "three hours of captions can be added, with speakers who share a name" with test_tabs {
  set_time_limit(3m)
  cue =
    "00:01.000 --> 00:02.000\n<v #>It’s <i>hard</i> to say, but gas &amp;\nrent went up.</v>\n\n"
  round = ["Sam", "Parent (mother)", "Parent (father)"].map(it => cue.replace("#", it).repeat(4))
  tab = paste_into_empty_study("WEBVTT\n\n" + "{round.join("")}NOTE a pause\n\n".repeat(200))
  expect tab.count(css(".turn")) == 600 and tab.count(css(".turn.uncounted")) == 200
  expect tab.texts(css("#turn-599 :is(.speaker, .words)"))
    == ["Parent (father)", "It’s hard to say, but gas & rent went up. ".repeat(4).trim()]
}
