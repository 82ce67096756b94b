// Widens a quote by a sentence at each end. It's still shown and exported under its participant's
// name, so it stops at anyone else's turn.
import ./evidence { Excerpt, Quote }
import ./interview { Interview }
import ./promises { said }
import ./sentences
import ./study { Study }

// What's added to a quote, with the spacing that joins it on.
pub data Context { before: Text = "", after: Text = "" }

spec fn spoken_by(interview: Interview, name: Text, index: Int) -> Bool {
  interview.turns.get(index) is some(turn)
    and interview.roles.get(turn.speaker) == :participant(name)
}

// The turn up to this offset, after the turn before it if that's this participant's.
spec fn said_before(interview: Interview, name: Text, turn: Int, offset: Int) -> [u8] {
  head = interview.turns[turn].text.first_bytes(offset).bytes
  if not spoken_by(interview, name, turn - 1) { return head }
  interview.turns[turn - 1].text.bytes + " ".bytes + head
}

// The turn from this offset on, and then the next turn if that's this participant's.
spec fn said_after(interview: Interview, name: Text, turn: Int, offset: Int) -> [u8] {
  text = interview.turns[turn].text
  tail = text.bytes[text.first_bytes(offset).size..]
  if not spoken_by(interview, name, turn + 1) { return tail }
  tail + " ".bytes + interview.turns[turn + 1].text.bytes
}

pub fn widened(study: Study, quote: Quote) -> Quote {
  spec context = around(study, quote)
  claim result.text.bytes == context.before.bytes + quote.text.bytes + context.after.bytes
  claim result.passage == quote.passage and result.participant == quote.participant

  added = around(study, quote)
  Quote { ..quote, text: "{added.before}{quote.text}{added.after}" }
}

// A passage can begin or end in someone else's turn, so the quote's ends are its excerpts'.
pub fn around(study: Study, quote: Quote) -> Context {
  // It carries on, with no gap, from the first and last of the participant's words in the passage.
  spec whole = study.interviews[quote.passage.interview]
  spec name = quote.participant
  claim any turn: Int {
    said(study, name, quote.passage, turn) is some(span)
      and (every earlier in 0..turn { said(study, name, quote.passage, earlier) is none })
      and said_before(whole, name, turn, span.start).ends_with(result.before.bytes)
  }

  claim any turn: Int {
    said(study, name, quote.passage, turn) is some(span)
      and (every later in turn + 1..whole.turns.size {
        said(study, name, quote.passage, later) is none
      })
      and said_after(whole, name, turn, span.end).starts_with(result.after.bytes)
  }

  interview = study.interviews[quote.passage.interview]
  own = evidence.excerpts_of(interview, quote.passage, Set())
    .filter(excerpt => excerpt.participant == quote.participant)
  Context {
    before: words_before(interview, own[0]).trim_start(),
    after: words_after(interview, own[own.size - 1]).trim_end(),
  }
}

fn words_before(interview: Interview, first: Excerpt) -> Text {
  claim said_before(interview, first.participant, first.turn, first.span.start)
    .ends_with(result.bytes)

  text = interview.turns[first.turn].text
  head = text.first_bytes(first.span.start)
  if sentences.start_before(text, head.size) is some(start) { return head[start..] }
  previous = own_turn(interview, first.turn - 1, first.participant) else return head
  from = sentences.start_before(previous, previous.size) else return head
  "{previous[from..]} {head}"
}

fn words_after(interview: Interview, last: Excerpt) -> Text {
  claim said_after(interview, last.participant, last.turn, last.span.end).starts_with(result.bytes)

  text = interview.turns[last.turn].text
  start = text.first_bytes(last.span.end).size
  if sentences.end_after(text, start) is some(end) { return text[start..end] }
  next = own_turn(interview, last.turn + 1, last.participant) else return text[start..]
  to = sentences.end_after(next, 0) else return text[start..]
  "{text[start..]} {next[..to]}"
}

// The turn's text, if there is such a turn and this participant spoke it.
fn own_turn(interview: Interview, index: Int, participant: Str) -> Str? {
  turn = try interview.turns.get(index)
  if interview.participant(turn.speaker) == participant { turn.text } else { none }
}
