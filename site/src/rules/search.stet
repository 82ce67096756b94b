// Finds a phrase in what participants said.
import text_search
import ./evidence { Quote }
import ./passage { Passage, Point, Span }
import ./sentences
import ./study { Study }

// The words are cut from one turn, which that participant spoke.
spec fn is_own_sentence(within: Study, quote: Quote) -> Bool {
  (start, end) = (quote.passage.start, quote.passage.end)
  within.interviews.get(quote.passage.interview) is some(whole)
    and whole.turns.get(start.turn) is some(said)
    and whole.roles.get(said.speaker) == :participant(quote.participant)
    and start.turn == end.turn
    and start.offset < end.offset
    and quote.text == Span { start: start.offset, end: end.offset }.cut_from(said.text)
}

// Each sentence that has the phrase, as a passage that's ready to be coded.
pub fn sentences_with(within: Study, phrase: Str) -> List<Quote> {
  claim every quote in result { is_own_sentence(within, quote) }

  var found = List<Quote>()
  for interview, whole in within.interviews {
    for turn, said in whole.turns {
      participant = whole.participant(said.speaker) else continue
      for span in matching_sentences(said.text, phrase) {
        (start, end) = (Point { turn, offset: span.start }, Point { turn, offset: span.end })
        found.push(Quote {
          passage: Passage { interview, start, end },
          participant,
          text: span.cut_from(said.text),
        })
      }
    }
  }

  found
}

fn matching_sentences(text: Str, phrase: Str) -> List<Span> {
  var found = List<Span>()
  for hit in text_search.find_all(text, phrase) {
    (start, end) = (sentences.start_of(text, hit.start), sentences.end_of(text, hit.end))
    if start < end { found.push_unique(Span { start, end }) }
  }

  found
}
