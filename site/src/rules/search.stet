// Finds a phrase in what participants said.
import text_search
import ./evidence { Quote }
import ./passage { Passage, Point, Span }
import ./study { Study }

// The words are cut from one turn, which that participant spoke.
spec fn is_own_sentence(within: Study, quote: Quote) -> Bool {
  (start, end) = (quote.passage.start, quote.passage.end)
  within.interviews.get(quote.passage.interview) is some(whole)
    and whole.turns.get(start.turn) is some(said)
    and whole.roles.get(said.speaker) == :participant(quote.participant)
    and start.turn == end.turn
    and start.offset < end.offset
    and quote.text == Span { start: start.offset, end: end.offset }.cut_from(said.text)
}

// Each sentence that has the phrase, as a passage that's ready to be coded.
pub fn sentences_with(within: Study, phrase: Str) -> List<Quote> {
  claim every quote in result { is_own_sentence(within, quote) }

  var found = List<Quote>()
  for interview, whole in within.interviews {
    for turn, said in whole.turns {
      participant = whole.participant(said.speaker) else continue
      for span in matching_sentences(said.text, phrase) {
        (start, end) = (Point { turn, offset: span.start }, Point { turn, offset: span.end })
        found.push(Quote {
          passage: Passage { interview, start, end },
          participant,
          text: span.cut_from(said.text),
        })
      }
    }
  }

  found
}

fn matching_sentences(text: Str, phrase: Str) -> List<Span> {
  var sentences = List<Span>()
  for hit in text_search.find_all(text, phrase) {
    var start = hit.start, end = hit.end
    while start > 0 and not is_between_sentences(text, start - 1) { start -= 1 }
    while end < text.size and not is_between_sentences(text, end) { end += 1 }
    if start < end { sentences.push_unique(Span { start, end }) }
  }

  sentences
}

fn is_between_sentences(text: Str, at: Int) -> Bool {
  text[at] == '\n' or (text[at] == ' ' and at > 0 and text[at - 1] is '.' | '?' | '!')
}
