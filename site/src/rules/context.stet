// Widens a quote by a sentence at each end. It's still shown and exported under its participant's
// name, so it stops at anyone else's turn.
import ./evidence { Excerpt, Quote }
import ./interview { Interview }
import ./sentences
import ./study { Study }

// What's added to a quote, with the spacing that joins it on.
pub data Context { before: Text = "", after: Text = "" }

pub fn widened(study: Study, quote: Quote) -> Quote {
  added = around(study, quote)
  Quote { ..quote, text: "{added.before}{quote.text}{added.after}" }
}

// A passage can begin or end in someone else's turn, so the quote's ends are its excerpts'.
pub fn around(study: Study, quote: Quote) -> Context {
  interview = study.interviews[quote.passage.interview]
  own = evidence.excerpts_of(interview, quote.passage, Set())
    .filter(excerpt => excerpt.participant == quote.participant)
  Context {
    before: words_before(interview, own[0]).trim_start(),
    after: words_after(interview, own[own.size - 1]).trim_end(),
  }
}

fn words_before(interview: Interview, first: Excerpt) -> Text {
  text = interview.turns[first.turn].text
  head = text.first_bytes(first.span.start)
  if sentences.start_before(text, head.size) is some(start) { return head[start..] }
  previous = own_turn(interview, first.turn - 1, first.participant) else return head
  from = sentences.start_before(previous, previous.size) else return head
  "{previous[from..]} {head}"
}

fn words_after(interview: Interview, last: Excerpt) -> Text {
  text = interview.turns[last.turn].text
  start = text.first_bytes(last.span.end).size
  if sentences.end_after(text, start) is some(end) { return text[start..end] }
  next = own_turn(interview, last.turn + 1, last.participant) else return text[start..]
  to = sentences.end_after(next, 0) else return text[start..]
  "{text[start..]} {next[..to]}"
}

// The turn's text, if there is such a turn and this participant spoke it.
fn own_turn(interview: Interview, index: Int, participant: Str) -> Str? {
  turn = try interview.turns.get(index)
  if interview.participant(turn.speaker) == participant { turn.text } else { none }
}
