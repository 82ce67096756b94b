// Finds a phrase in what participants said.
import text_search
import ./evidence { Quote }
import ./passage { Passage, Point, Span }
import ./study { Study }

// Each sentence that has the phrase, as a passage that's ready to be coded.
pub fn sentences_with(within: Study, phrase: Str) -> List<Quote> {
  var found = List<Quote>()
  for interview, whole in within.interviews {
    for turn, said in whole.turns {
      participant = whole.participant(said.speaker) else continue
      for span in matching_sentences(said.text, phrase) {
        (start, end) = (Point { turn, offset: span.start }, Point { turn, offset: span.end })
        found.push(Quote {
          passage: Passage { interview, start, end },
          participant,
          text: span.cut_from(said.text),
        })
      }
    }
  }

  found
}

fn matching_sentences(text: Str, phrase: Str) -> List<Span> {
  var sentences = List<Span>()
  for hit in text_search.find_all(text, phrase) {
    var start = hit.start, end = hit.end
    while start > 0 and not is_between_sentences(text, start - 1) { start -= 1 }
    while end < text.size and not is_between_sentences(text, end) { end += 1 }
    if start < end { sentences.push_unique(Span { start, end }) }
  }

  sentences
}

fn is_between_sentences(text: Str, at: Int) -> Bool {
  text[at] == '\n' or (text[at] == ' ' and at > 0 and text[at - 1] is '.' | '?' | '!')
}
