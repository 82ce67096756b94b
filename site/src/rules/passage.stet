// Places in a transcript.
import json { Json }
import ./interview { InterviewId }
import ./transcript { Turn }

// `offset` counts bytes from the start of the turn's text.
pub data Point { turn: Size, offset: Size }

// A passage is known by where it is, so selecting the same words again finds the same passage. It
// may run over several turns, whoever spoke them.
pub data Passage { interview: InterviewId, start: Point, end: Point }
pub Passage is Json

// Some bytes of one turn.
pub data Span { start: Size, end: Size } where start < end

pub fn Passage.order(self) -> (Int, Int, Int, Int, Int) {
  (Int(@interview), @start.turn, @start.offset, @end.turn, @end.offset)
}

pub fn Passage.contains(self, other: Passage) -> Bool {
  @interview == other.interview
    and (@start.turn, @start.offset) <= (other.start.turn, other.start.offset)
    and (other.end.turn, other.end.offset) <= (@end.turn, @end.offset)
}

pub spec fn Passage.covers(self, turn: Int, offset: Int) -> Bool {
  (@start.turn < turn or (@start.turn == turn and @start.offset <= offset))
    and (turn < @end.turn or (turn == @end.turn and offset < @end.offset))
}

// Only in a backup that was edited by hand can a passage of one turn end before it has begun.
pub spec fn Passage.runs_forward(self) -> Bool {
  @start.turn != @end.turn or @start.offset < @end.offset
}

// Whether it has any of this turn's text.
pub spec fn Passage.reaches(self, turns: [Turn], turn: Int) -> Bool {
  turns.get(turn) is some(said) and @span_in(turn, said.text.size) is not none
}

// The part of a turn, which has `size` bytes, that's in the passage.
pub fn Passage.span_in(self, turn: Int, size: Size) -> Span? {
  claim every offset: Int {
    (result is some(span) and span.start <= offset < span.end)
      == (0 <= offset < size and @covers(turn, offset))
  }

  if not @start.turn <= turn <= @end.turn { return none }
  start = if turn == @start.turn { @start.offset } else { 0 }
  end = if turn == @end.turn { min(@end.offset, size) } else { size }
  if start < end { Span { start, end } } else { none }
}

pub fn Span.overlaps(self, other: Span) -> Bool {
  // They overlap if the later start is inside both.
  claim result == (max(@start, other.start) < min(@end, other.end))

  @start < other.end and other.start < @end
}

// An offset inside a character, which only a damaged backup could have, goes back to its start.
pub fn Span.cut_from(self, text: Str) -> Text {
  claim result.bytes == text.bytes[character_start(text, @start)..character_start(text, @end)]

  head = text.first_bytes(@end)
  head[head.first_bytes(@start).size..]
}

// Where the character that has this byte starts, or the text's end if the byte is past that.
spec fn character_start(text: Str, offset: Int) -> Int {
  if offset >= text.size { return text.size }
  if offset <= 0 or text.is_boundary(offset) { offset } else { character_start(text, offset - 1) }
}
