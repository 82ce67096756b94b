// Divides a turn, so that some of its words can be someone else's. A passage is known by its place,
// so the passages have to move with their words.
import unicode
import ./interview { InterviewId }
import ./passage { Passage, Point, Span }
import ./snapping
import ./study { Coding }
import ./transcript { Turn }

type Codings = Map<Passage, Coding>

// The parts of a turn of `size` bytes are `..before_end`, `start..end` and `after_start..`. The
// middle one is given away, and what lies between them is dropped.
pub data Division {
  interview: InterviewId,
  turn: Size,
  before_end: Size,
  start: Size,
  end: Size,
  after_start: Size,
  size: Size,
}
  where before_end <= start < end <= after_start <= size
    and (before_end == 0) == (start == 0)
    and (after_start == size) == (end == size)

// Where to cut around the selected words. It's none unless there are some, and all in one turn.
pub fn around(selection: Passage, turns: [Turn], codings: Codings) -> Division? {
  (interview, turn) = (selection.interview, selection.start.turn)
  if selection.end.turn != turn { return none }
  text = (try turns.get(turn)).text
  words = try snapping.with_punctuation(try selection.span_in(turn, text.size), text)
  (before, _) = unicode.split_suffix_where(text[..words.start], it => it.is_space())
  (_, after) = unicode.split_prefix_where(text[words.end..], it => it.is_space())
  tidy = Division {
    interview,
    turn,
    before_end: before.size,
    start: if before.is_empty() { 0 } else { words.start },
    end: if after.is_empty() { text.size } else { words.end },
    after_start: text.size - after.size,
    size: text.size,
  }

  // The spacing stays if it's all that tells two passages apart, since each has its own memo.
  if tidy.keeps_apart(codings) { return tidy }
  Division { ..tidy, start: tidy.before_end, after_start: tidy.end }
}

fn Division.keeps_apart(self, codings: Codings) -> Bool {
  var seen = Set<Passage>()
  for passage, _ in codings {
    if seen.has(@moved(passage)) { return false }
    seen.add(@moved(passage))
  }

  true
}

pub fn Division.divided(self, turns: [Turn], speaker: Str) -> List<Turn> {
  whole = turns[@turn]
  var parts = List<Turn>()
  if @start > 0 {
    parts.push(Turn { ..whole, text: whole.text[..@before_end] })
  }

  parts.push(Turn { speaker, text: whole.text[@start..@end] })
  if @end < @size {
    parts.push(Turn { ..whole, text: whole.text[@after_start..] })
  }

  turns[..@turn] + parts + turns[@turn + 1..]
}

pub fn Division.moved_codings(self, codings: Codings) -> Codings {
  var moved = Codings()
  for passage, coding in codings { moved[@moved(passage)] = coding }
  moved
}

pub fn Division.moved(self, passage: Passage) -> Passage {
  if passage.interview != @interview { return passage }
  Passage { ..passage, start: @moved_start(passage.start), end: @moved_end(passage.end) }
}

// A start that's at a cut goes to the part after it.
fn Division.moved_start(self, point: Point) -> Point {
  if point.turn < @turn or (point.turn == @turn and point.offset < @before_end) { return point }
  if point.turn > @turn {
    return Point { ..point, turn: point.turn - @turn + @last_turn() }
  }

  if @end < @size and point.offset >= @end {
    Point { turn: @last_turn(), offset: max(point.offset, @after_start) - @after_start }
  } else {
    Point { turn: @given_turn(), offset: max(point.offset, @start) - @start }
  }
}

// An end that's at a cut goes to the part before it.
fn Division.moved_end(self, point: Point) -> Point {
  if point.turn == @turn and @before_end <= point.offset <= @start {
    Point { turn: @turn, offset: @before_end }
  } else if point.turn == @turn and @end <= point.offset <= @after_start {
    Point { turn: @given_turn(), offset: @end - @start }
  } else {
    @moved_start(point)
  }
}

fn Division.given_turn(self) -> Int { @turn + Int(@start > 0) }

fn Division.last_turn(self) -> Int { @given_turn() + Int(@end < @size) }
