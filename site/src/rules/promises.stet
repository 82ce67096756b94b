// The brief's rules, from a study all the way to what's counted and quoted. Each stage has claims
// of its own, and these show that nothing slips between them. None of this runs.
import ./codebook { CodeId }
import ./evidence { excerpts, participants, pieces, quotes_for, wording }
import ./names
import ./overlap { answers }
import ./passage { Passage, Span }
import ./study { Study }

// The part of a turn that's in the passage, if that turn's speaker is marked as this participant.
pub spec fn said(study: Study, name: Text, passage: Passage, index: Int) -> Span? {
  interview = try study.interviews.get(passage.interview)
  turn = try interview.turns.get(index)
  if interview.roles.get(turn.speaker) != :participant(name) { return none }
  passage.span_in(index, turn.text.size)
}

spec fn raises(study: Study, name: Text, passage: Passage, theme: CodeId) -> Bool {
  study.falls_under(passage, theme)
    and any turn: Int { said(study, name, passage, turn) is not none }
}

pub proof fn a_theme_counts_each_participant_once(study: Study, theme: CodeId) {
  spec counted = participants(excerpts(study), theme)
  claim every name: Text {
    counted.has(name) == any passage: Passage { raises(study, name, passage, theme) }
  }

  claim every later, b in counted {
    every a in counted[..later] { names.person(a) != names.person(b) }
  }

  finds_who_raises(study, theme)
}

pub proof fn a_theme_quotes_only_its_participants(study: Study, theme: CodeId) {
  spec quotes = quotes_for(excerpts(study), theme)
  claim every passage: Passage {
    every name: Text {
      raises(study, name, passage, theme)
        == any quote in quotes { quote.passage == passage and quote.participant == name }
    }
  }

  claim every quote in quotes {
    parts = pieces(
      excerpts(study).filter(excerpt => excerpt.themes.has(theme)),
      quote.passage,
      quote.participant,
    )
    quote.text.bytes == wording(parts) and every part in parts {
      said(study, quote.participant, quote.passage, part.turn) is some(span)
        and part.text
          == span.cut_from(study.interviews[quote.passage.interview].turns[part.turn].text)
    }
  }

  finds_who_raises(study, theme)
}

// Two themes can only meet in what one participant said in one turn.
pub proof fn an_answer_is_its_participants_own(study: Study) {
  claim every answer in answers(excerpts(study)) {
    every excerpt in answer.excerpts {
      excerpt.passage.interview == answer.interview
        and said(study, answer.participant, excerpt.passage, answer.turn) == excerpt.span
        and every theme: CodeId {
          excerpt.themes.has(theme) == study.falls_under(excerpt.passage, theme)
        }
    }
  }
}

proof fn finds_who_raises(study: Study, theme: CodeId) {
  claim every passage: Passage {
    every name: Text {
      raises(study, name, passage, theme) == any it in excerpts(study) {
        it.passage == passage and it.participant == name and it.themes.has(theme)
      }
    }
  }
}
