// Turns passages into evidence. Every count, overlap and export is made from these excerpts, so
// this is the one place where the interviewer's words are left out.
import ./codebook { CodeId, Codebook }
import ./interview { Interview }
import ./passage { Passage, Span }
import ./study { Study }

// What a participant said in one turn of a passage. `themes` has the passage's codes and all the
// codes above those.
pub data Excerpt {
  passage: Passage,
  turn: Int,
  span: Span,
  participant: Text,
  text: Text,
  themes: Set<CodeId>,
}

// The words are cut from the passage's part of a turn, and that participant spoke the turn.
spec fn is_own_words(excerpt: Excerpt, interview: Interview) -> Bool {
  interview.turns.get(excerpt.turn) is some(turn)
    and interview.roles.get(turn.speaker) == :participant(excerpt.participant)
    and excerpt.passage.span_in(excerpt.turn, turn.text.size) == excerpt.span
    and excerpt.text == excerpt.span.cut_from(turn.text)
}

spec fn reaches_participant(passage: Passage, interview: Interview, index: Int) -> Bool {
  interview.turns.get(index) is some(turn)
    and interview.roles.get(turn.speaker) is some(:participant(_))
    and passage.span_in(index, turn.text.size) is not none
}

pub fn excerpts(study: Study) -> List<Excerpt> {
  claim every excerpt in result {
    study.interviews.get(excerpt.passage.interview) is some(interview)
      and is_own_words(excerpt, interview)
  }

  // An excerpt counts toward its passage's codes and those above them.
  claim every excerpt in result {
    study.codings.get(excerpt.passage) is some(coding)
      and identical(excerpt.themes, themes_of(study.codebook, coding.codes))
  }

  claim every excerpt in result {
    every theme: CodeId {
      excerpt.themes.has(theme) == study.falls_under(excerpt.passage, theme)
    }
  }

  // Nothing that a participant said in a passage is left out.
  claim every passage, _ in study.codings {
    every turn: Int {
      if reaches_participant(passage, study.interviews[passage.interview], turn) {
        any excerpt in result { excerpt.passage == passage and excerpt.turn == turn }
      }
    }
  }

  // A passage's turns come in order, and none comes twice.
  claim every later, b in result {
    every a in result[..later] { a.passage != b.passage or a.turn < b.turn }
  }

  var found = List<Excerpt>()
  for passage, coding in study.codings {
    invariant every excerpt in found { not _rest.has(excerpt.passage) }

    themes = themes_of(study.codebook, coding.codes)
    found.append(excerpts_of(study.interviews[passage.interview], passage, themes))
  }

  found
}

pub fn excerpts_of(interview: Interview, passage: Passage, themes: Set<CodeId>) -> List<Excerpt> {
  claim every excerpt in result {
    is_own_words(excerpt, interview)
      and excerpt.passage == passage
      and identical(excerpt.themes, themes)
  }

  claim every turn: Int {
    if reaches_participant(passage, interview, turn) {
      any excerpt in result { excerpt.turn == turn }
    }
  }

  claim every later, b in result {
    every a in result[..later] { a.turn < b.turn }
  }

  var found = List<Excerpt>()
  for turn, said in interview.turns {
    span = passage.span_in(turn, said.text.size) else continue
    participant = interview.participant(said.speaker) else continue
    found.push(Excerpt { passage, turn, span, participant, text: span.cut_from(said.text), themes })
  }

  found
}

fn themes_of(codebook: Codebook, codes: Set<CodeId>) -> Set<CodeId> {
  claim every theme: CodeId {
    result.has(theme) == any code in codes { codebook.is_within(code, theme) }
  }

  // Whatever counts for a child counts for its parent.
  claim every theme in result {
    if codebook.codes.get(theme)?.parent is some(parent) { result.has(parent) }
  }

  var themes = Set<CodeId>()
  for code in codes { themes.extend(codebook.lineage(code)) }
  themes
}

// Who raised a theme, by that code or by any code under it.
pub fn participants(evidence: [Excerpt], theme: CodeId) -> List<Text> {
  claim every name: Text {
    result.has(name)
      == any excerpt in evidence { excerpt.participant == name and excerpt.themes.has(theme) }
  }

  // Nobody is counted twice.
  claim every later in 0..result.size {
    every earlier in 0..later { result[earlier] != result[later] }
  }

  var names = List<Text>()
  for excerpt in evidence {
    if excerpt.themes.has(theme) { names.push_unique(excerpt.participant) }
  }

  names
}

// All that one participant said in a passage. "[…]" stands where someone else spoke.
pub data Quote { key passage: Passage, key participant: Text, text: Text }

pub data Piece { turn: Int, text: Text }

fn Excerpt.piece(self) -> Piece { Piece { turn: @turn, text: @text } }

// What one participant said in a passage, a turn at a time.
pub spec fn pieces(evidence: [Excerpt], passage: Passage, participant: Text) -> [Piece] {
  claim every piece in result {
    any it in evidence {
      it.passage == passage and it.participant == participant and it.piece() == piece
    }
  }

  evidence
    .filter(it => it.passage == passage and it.participant == participant)
    .map(it => it.piece())
}

// There's a "[…]" just where a turn was skipped.
pub spec fn wording(parts: [Piece]) -> [u8] {
  last = parts.last() else return []
  earlier = parts[..parts.size - 1]
  previous = earlier.last() else return last.text.bytes
  gap = if last.turn - previous.turn == 1 { " " } else { " […] " }
  wording(earlier) + gap.bytes + last.text.bytes
}

// There's one quote for each participant in each passage, which has all their words and no others.
pub spec fn are_quotes_of(found: [Quote], evidence: [Excerpt]) -> Bool {
  found.all_distinct(quote => (quote.passage, quote.participant))
    and (every quote in found {
      quote.text.bytes == wording(pieces(evidence, quote.passage, quote.participant))
        and any it in evidence {
          it.passage == quote.passage and it.participant == quote.participant
        }
    })
    and every it in evidence {
      any quote in found {
        it.passage == quote.passage and it.participant == quote.participant
      }
    }
}

// The quotes that these excerpts make up, in reading order.
pub fn quotes(evidence: [Excerpt]) -> List<Quote> {
  claim are_quotes_of(result, evidence)
  claim every i in 1..result.size { result[i - 1].passage.order() <= result[i].passage.order() }

  var parts = Map<(Passage, Text), List<Piece>>()
  for at, excerpt in evidence {
    invariant every whose, said in parts { said == pieces(evidence[..at], whose.0, whose.1) }
    invariant every whose: (Passage, Text) {
      parts.has(whose)
        == any it in evidence[..at] { it.passage == whose.0 and it.participant == whose.1 }
    }

    parts.get_or_insert((excerpt.passage, excerpt.participant), []).push(excerpt.piece())
  }

  parts
    .map(((passage, participant), said) => Quote { passage, participant, text: joined(said) })
    .sorted_by(quote => quote.passage.order())
}

fn joined(parts: [Piece]) -> Text {
  claim result.bytes == wording(parts)

  var text = ""
  for at, part in parts {
    if at > 0 {
      text.add(if parts[at - 1].turn + 1 == part.turn { " " } else { " […] " })
    }

    text.add(part.text)
  }

  text
}

pub fn quotes_for(evidence: [Excerpt], theme: CodeId) -> List<Quote> {
  claim are_quotes_of(result, evidence.filter(excerpt => excerpt.themes.has(theme)))

  quotes(evidence.filter(excerpt => excerpt.themes.has(theme)))
}
