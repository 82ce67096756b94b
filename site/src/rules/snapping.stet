// Tidies a rough selection, so that a quote never starts or ends halfway through a word.
import unicode
import ./passage { Passage, Point, Span }
import ./transcript { Turn }

const opening_marks = "（［「『【《〈“‘"
const closing_marks = "）］」』】》〉”’。．，、；：？！"

// Returns none if nothing but space was selected.
pub fn to_whole_words(rough: Passage, turns: [Turn]) -> Passage? {
  var start: Point? = none, end: Point? = none
  for turn, said in turns {
    selected = rough.span_in(turn, said.text.size) else continue
    for word in words(said.text) {
      if not word.overlaps(selected) { continue }
      if start is none { start = Point { turn, offset: word.start } }
      end = Point { turn, offset: word.end }
    }
  }

  Passage { interview: rough.interview, start: try start, end: try end }
}

// The passage without the spacing at its ends, or a first or last turn of which it has nothing.
pub fn trimmed(loose: Passage, turns: [Turn]) -> Passage {
  claim result.interview == loose.interview
  claim every turn: Int { result.reaches(turns, turn) == loose.reaches(turns, turn) }
  claim every turn, said in turns {
    every offset in 0..said.text.size {
      result.covers(turn, offset) == loose.covers(turn, offset) or is_spacing(said.text, offset)
    }
  }

  var start: Point? = none, end = loose.end
  for turn in loose.start.turn..min(loose.end.turn + 1, turns.size) {
    invariant if start is some(it) {
      loose.covers(it.turn, it.offset)
        and loose.covers(end.turn, end.offset - 1)
        and it.turn < turn
        and end.turn < turn
    }

    invariant every earlier, said in turns {
      every offset in 0..said.text.size {
        if earlier < turn and loose.covers(earlier, offset) {
          (start is some(it) and Passage { ..loose, start: it, end }.covers(earlier, offset))
            or is_spacing(said.text, offset)
        }
      }
    }

    invariant every earlier in 0..turn {
      if loose.reaches(turns, earlier) {
        start is some(it) and Passage { ..loose, start: it, end }.reaches(turns, earlier)
      }
    }

    span = loose.span_in(turn, turns[turn].text.size) else continue
    inner = without_spacing(span, turns[turn].text)
    if start is none { start = Point { turn, offset: inner.start } }
    end = Point { turn, offset: inner.end }
  }

  Passage { ..loose, start: start else loose.start, end }
}

// A span that's all spacing stays as it is, so trimming never changes whose evidence a passage is.
fn without_spacing(span: Span, text: Str) -> Span {
  claim span.start <= result.start and result.end <= span.end
  claim every offset in span.start..span.end {
    result.start <= offset < result.end or is_spacing(text, offset)
  }

  var start = span.start, end = span.end
  while start < end and is_spacing(text, start) { start += 1 }
  while start < end and is_spacing(text, end - 1) { end -= 1 }
  if start < end { Span { start, end } } else { span }
}

// Whether this byte is part of a space or a line break.
pub fn is_spacing(text: Str, offset: Size) -> Bool {
  claim never panics
  claim terminates

  var rest = text[text.first_bytes(offset).size..]
  rest.next_char() is some(character) and character.is_space()
}

// The selected words, with even the marks beside them that stand alone. Where there are no spaces,
// a mark that closes the word before, or opens the one after, stays with that word.
pub fn with_punctuation(selected: Span, text: Str) -> Span? {
  all = words(text)
  var start = (try all.first_where(word => word.overlaps(selected))).start
  var end = (try all.last_where(word => word.overlaps(selected))).end
  marks = all.filter(it => it.cut_from(text).char_list().all(unicode.is_punctuation_or_symbol))
  for mark in reverse marks {
    if mark.end == start and not closing_marks.contains(mark.cut_from(text)) { start = mark.start }
  }

  for mark in marks {
    if mark.start == end and not opening_marks.contains(mark.cut_from(text)) { end = mark.end }
  }

  Span { start, end }
}

// A word keeps its punctuation.
pub fn words(text: Str) -> List<Span> {
  var found = List<Span>(), at = 0, is_in_word = false
  for character in text.chars {
    end = at + character.utf8_size()
    continues_word = not character.is_space() and not stands_alone(character)
    if continues_word and is_in_word {
      found[found.size - 1].end = end
    } else if not character.is_space() {
      found.push(Span { start: at, end })
    }

    (at, is_in_word) = (end, continues_word)
  }

  found
}

// A dash joins two words with no space. Thai, Lao, Chinese and Japanese have no spaces at all, so a
// selection in those is left as it was made.
fn stands_alone(character: Char) -> Bool {
  character is '—' | '\u{e00}'..='\u{eff}' | '\u{3000}'..='\u{9fff}' | '\u{ff00}'..='\u{ffef}'
}
