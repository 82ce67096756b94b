// Divides a turn, so that some of its words can be someone else's. A passage is known by its place,
// so the passages have to move with their words.
import unicode
import ./coding { Codings }
import ./interview { InterviewId }
import ./passage { Passage, Point, Span }
import ./snapping
import ./transcript { Turn }

// The parts of a turn of `size` bytes are `..before_end`, `start..end` and `after_start..`. The
// middle one is given away, and what lies between them is dropped.
pub data Division {
  interview: InterviewId,
  turn: Size,
  before_end: Size,
  start: Size,
  end: Size,
  after_start: Size,
  size: Size,
}
  where before_end <= start < end <= after_start <= size
    and (before_end == 0) == (start == 0)
    and (after_start == size) == (end == size)

// Where to cut around the selected words. It's none unless there are some, and all in one turn.
pub fn around(selection: Passage, turns: [Turn], codings: Codings) -> Division? {
  claim if result is some(it) {
    (it.interview, it.turn, it.turn)
        == (selection.interview, selection.start.turn, selection.end.turn)
      and turns.get(it.turn)?.text.size == it.size
      and it.joins_no_two(codings)
  }

  (interview, turn) = (selection.interview, selection.start.turn)
  if selection.end.turn != turn { return none }
  text = (try turns.get(turn)).text
  words = try snapping.with_punctuation(try selection.span_in(turn, text.size), text)
  (before, _) = unicode.split_suffix_where(text[..words.start], it => it.is_space())
  (_, after) = unicode.split_prefix_where(text[words.end..], it => it.is_space())
  tidy = Division {
    interview,
    turn,
    before_end: before.size,
    start: if before.is_empty() { 0 } else { words.start },
    end: if after.is_empty() { text.size } else { words.end },
    after_start: text.size - after.size,
    size: text.size,
  }

  // The spacing stays if it's all that tells two passages apart, since each has its own memo.
  if tidy.keeps_apart(codings) { return tidy }
  Division { ..tidy, start: tidy.before_end, after_start: tidy.end }
}

spec fn Division.moves(self, from: Passage, to: Passage) -> Bool {
  @moved(from) returns _ and @moved(from) == to
}

spec fn Division.joins_no_two(self, codings: Codings) -> Bool {
  every a, _ in codings {
    every b, _ in codings {
      if @moved(a) returns now { a == b or not @moves(b, now) }
    }
  }
}

fn Division.keeps_apart(self, codings: Codings) -> Bool {
  claim result == @joins_no_two(codings)

  var seen = Map<Passage, Passage>()
  for passage, _ in codings {
    invariant every now, was in seen {
      codings.has(was) and not _rest.has(was) and @moves(was, now)
    }

    invariant every was, _ in codings {
      if @moved(was) returns now { _rest.has(was) or seen.get(now) == was }
    }

    if seen.has(@moved(passage)) { return false }
    seen[@moved(passage)] = passage
  }

  true
}

// Whether there's a byte at this place, and it isn't dropped.
spec fn Division.keeps(self, at: Point) -> Bool {
  at.turn != @turn or at.offset < @before_end or @gives(at) or @after_start <= at.offset < @size
}

spec fn Division.gives(self, at: Point) -> Bool { at.turn == @turn and @start <= at.offset < @end }

// Each byte that's kept is at its new place, and has a new speaker only if it was given. Nothing is
// added, and no part is empty.
pub spec fn Division.has_divided(self, before: [Turn], after: [Turn], speaker: Str) -> Bool {
  dropped = @start - @before_end + @after_start - @end
  after.sum(turn => turn.text.size) == before.sum(turn => turn.text.size) - dropped
    and after.size == before.size + @last_turn() - @turn
    and (every part in @turn..=@last_turn() { not after[part].text.is_empty() })
    and every at: Point {
      if before.get(at.turn) is some(was) and at.offset < was.text.size and @keeps(at) {
        place = @moved_start(at)
        after.get(place.turn) is some(now)
          and now.text.get(place.offset) == was.text[at.offset]
          and now.speaker == if @gives(at) { speaker } else { was.speaker }
      }
    }
}

pub fn Division.divided(self, turns: [Turn], speaker: Str) -> List<Turn> {
  proved require turns.get(@turn)?.text.size == @size
  claim @has_divided(turns, result, speaker)

  whole = turns[@turn]
  var parts = List<Turn>()
  if @start > 0 {
    parts.push(Turn { ..whole, text: whole.text[..@before_end] })
  }

  parts.push(Turn { speaker, text: whole.text[@start..@end] })
  if @end < @size {
    parts.push(Turn { ..whole, text: whole.text[@after_start..] })
  }

  turns[..@turn] + parts + turns[@turn + 1..]
}

// Each passage is at its new place with its codes and its memo, and there are no others.
pub spec fn Division.has_moved(self, before: Codings, after: Codings) -> Bool {
  (every passage, was in before {
    @moved(passage) returns _ and after.get(@moved(passage)) == was
  })
    and every now, _ in after {
      any passage, _ in before { @moves(passage, now) }
    }
}

pub fn Division.moved_codings(self, codings: Codings) -> Codings {
  proved require @joins_no_two(codings)
  claim @has_moved(codings, result)

  var moved = Codings()
  for passage, coding in codings {
    invariant every it, was in codings {
      _rest.has(it) or (@moved(it) returns _ and moved.get(@moved(it)) == was)
    }

    invariant every now, _ in moved {
      any it, _ in codings { @moves(it, now) }
    }

    moved[@moved(passage)] = coding
  }

  moved
}

pub fn Division.moved(self, passage: Passage) -> Passage {
  if passage.interview != @interview { return passage }
  Passage { ..passage, start: @moved_start(passage.start), end: @moved_end(passage.end) }
}

pub proof fn a_passage_keeps_its_words(division: Division, passage: Passage, at: Point) {
  claim if passage.interview != division.interview {
    division.moved(passage) == passage
  } else if division.keeps(at) {
    place = division.moved_start(at)
    division.moved(passage).interview == passage.interview
      and division.moved(passage).covers(place.turn, place.offset)
        == passage.covers(at.turn, at.offset)
  }
}

pub proof fn words_keep_their_order(division: Division, first: Point, second: Point) {
  claim if division.keeps(first) and division.keeps(second) {
    (a, b) = (division.moved_start(first), division.moved_start(second))
    ((a.turn, a.offset) < (b.turn, b.offset))
      == ((first.turn, first.offset) < (second.turn, second.offset))
  }
}

// A start that's at a cut goes to the part after it.
fn Division.moved_start(self, point: Point) -> Point {
  if point.turn < @turn or (point.turn == @turn and point.offset < @before_end) { return point }
  if point.turn > @turn {
    return Point { ..point, turn: point.turn - @turn + @last_turn() }
  }

  if @end < @size and point.offset >= @end {
    Point { turn: @last_turn(), offset: max(point.offset, @after_start) - @after_start }
  } else {
    Point { turn: @given_turn(), offset: max(point.offset, @start) - @start }
  }
}

// An end that's at a cut goes to the part before it.
fn Division.moved_end(self, point: Point) -> Point {
  if point.turn == @turn and @before_end <= point.offset <= @start {
    Point { turn: @turn, offset: @before_end }
  } else if point.turn == @turn and @end <= point.offset <= @after_start {
    Point { turn: @given_turn(), offset: @end - @start }
  } else {
    @moved_start(point)
  }
}

fn Division.given_turn(self) -> Int { @turn + Int(@start > 0) }

fn Division.last_turn(self) -> Int { @given_turn() + Int(@end < @size) }
