// Changes the words of turns. A passage is known by its place, so the passages have to follow.
import unicode
import ./coding { Coding, Codings }
import ./interview { InterviewId }
import ./names { Interviews }
import ./passage { Passage, Point }
import ./snapping
import ./splice { Insertions, Splice }
import ./transcript { Turn }

// Where each passage goes.
type Places = Map<Passage, Passage>

// The splices for each turn that changes. In a correction, `retyped` is the words that were
// selected.
pub data TurnEdits {
  splices: Map<(InterviewId, Int), List<Splice>> = Map(),
  retyped: Passage? = none,
}

fn TurnEdits.splices_in(self, interview: InterviewId, turn: Int) -> List<Splice> {
  @splices.get((interview, turn)) else []
}

// A passage that has all of the retyped words also gets what's inserted at their ends.
fn TurnEdits.insertions_for(self, passage: Passage) -> Insertions {
  if @retyped is some(words) and passage.contains(words) { :taken } else { :left_out }
}

// Each byte that no splice takes out is still in its turn, which has the same speaker.
pub spec fn TurnEdits.keeps_the_rest(self, before: Interviews, after: Interviews) -> Bool {
  (every id, _ in after { before.has(id) }) and every id, was in before {
    after.get(id) is some(now)
      and now.title == was.title
      and identical(now.roles, was.roles)
      and @keeps_the_rest_of(id, was.turns, now.turns)
  }
}

spec fn TurnEdits.keeps_the_rest_of(self, id: InterviewId, before: [Turn], after: [Turn]) -> Bool {
  after.size == before.size and every turn, was in before {
    after[turn].speaker == was.speaker and every offset in 0..was.text.size {
      if @followed(id, turn, offset) is some(at) { after[turn].text.get(at) == was.text[offset] }
    }
  }
}

spec fn TurnEdits.followed(self, id: InterviewId, turn: Size, offset: Int) -> Int? {
  splice.followed(offset, @splices_in(id, turn))
}

// Where a byte of a word now is, if no splice took it out.
pub spec fn TurnEdits.kept_at(self, edited: Interviews, id: InterviewId, was: Point) -> Int? {
  text = (try edited.get(id)?.turns.get(was.turn)).text
  at = try @followed(id, was.turn, was.offset)
  if 0 <= at < text.size and not snapping.is_spacing(text, at) { at } else { none }
}

pub spec fn TurnEdits.only_replaces(self) -> Bool {
  every _, splices in @splices { splice.only_replace(splices) }
}

// Whether the passage, with its ends moved, has any of this turn's text.
spec fn TurnEdits.would_reach(self, passage: Passage, edited: [Turn], turn: Int) -> Bool {
  size = edited.get(turn)?.text.size else return false
  splices = @splices_in(passage.interview, turn)
  insertions = @insertions_for(passage)
  offset = if turn == passage.start.turn { passage.start.offset } else { 0 }
  start = splice.start_after(offset, splices, insertions)
  end = splice.end_after(passage.end.offset, splices, insertions)
  passage.start.turn <= turn <= passage.end.turn
    and start < size
    and (turn < passage.end.turn or start < end)
}

spec fn TurnEdits.keeps_reach(self, id: InterviewId, before: [Turn], after: [Turn]) -> Bool {
  every passage: Passage {
    if passage.interview == id and passage.runs_forward() {
      every turn: Int {
        @would_reach(passage, after, turn) == passage.reaches(before, turn)
      }
    }
  }
}

pub fn TurnEdits.edited(self, interviews: Interviews) -> Interviews {
  claim @keeps_the_rest(interviews, result)
  claim if @only_replaces() {
    every id, was in interviews { @keeps_reach(id, was.turns, result[id].turns) }
  }

  var changed = copy interviews
  for id, edit interview in changed { interview.turns = @edited_turns(id, interview.turns) }
  changed
}

fn TurnEdits.edited_turns(self, id: InterviewId, turns: [Turn]) -> List<Turn> {
  claim @keeps_the_rest_of(id, turns, result)
  claim if @only_replaces() { @keeps_reach(id, turns, result) }

  var changed = List<Turn>()
  for turn, said in turns {
    invariant if @only_replaces() { @keeps_reach(id, turns[..turn], changed) }

    changed.push(Turn { ..said, text: splice.applied(said.text, @splices_in(id, turn)) })
  }

  changed
}

// Of the words that are kept, a passage has the same ones at its new place.
spec fn TurnEdits.carries(self, edited: Interviews, from: Passage, to: Passage) -> Bool {
  to.interview == from.interview and every was: Point {
    if @kept_at(edited, from.interview, was) is some(at) {
      to.covers(was.turn, at) == from.covers(was.turn, was.offset)
    }
  }
}

spec fn TurnEdits.reaches_as_moved(self, edited: Interviews, from: Passage, to: Passage) -> Bool {
  if @only_replaces() and edited.get(from.interview) is some(it) {
    every turn: Int {
      to.reaches(it.turns, turn) == @would_reach(from, it.turns, turn)
    }
  } else {
    true
  }
}

fn TurnEdits.moved(self, passage: Passage) -> Passage {
  (interview, start, end) = (passage.interview, passage.start, passage.end)
  insertions = @insertions_for(passage)
  Passage {
    interview,
    start: Point {
      ..start,
      offset: splice.moved_start(start.offset, @splices_in(interview, start.turn), insertions),
    },
    end: Point {
      ..end,
      offset: splice.moved_end(end.offset, @splices_in(interview, end.turn), insertions),
    },
  }
}

fn TurnEdits.meets_an_end(self, passage: Passage, meets: fn(Splice, Size) -> Bool) -> Bool {
  [passage.start, passage.end].any(
    point => @splices_in(passage.interview, point.turn).any(it => meets(it, point.offset))
  )
}

// A passage that starts or ends at a splice loses the spacing at its ends, and so does any other
// that then has the same words. The rest keep theirs, since it may be all that tells two apart.
pub fn TurnEdits.places(self, codings: Codings, edited: Interviews) -> Places {
  claim every passage, _ in codings {
    result.get(passage) is some(place) and @carries(edited, passage, place)
  }

  claim every passage, _ in codings {
    result.get(passage) is some(place) and @reaches_as_moved(edited, passage, place)
  }

  var reached = Set<Passage>(), places = Places()
  for passage, _ in codings {
    if @meets_an_end(passage, (it, offset) => it.start <= offset <= it.end) {
      reached.add(snapping.trimmed(@moved(passage), edited[passage.interview].turns))
    }
  }

  for passage, _ in codings { places[passage] = @place(passage, edited, reached) }
  places
}

fn TurnEdits.place(self, passage: Passage, edited: Interviews, reached: Set<Passage>) -> Passage {
  claim @carries(edited, passage, result) and @reaches_as_moved(edited, passage, result)

  moved = @moved(passage)
  trimmed = snapping.trimmed(moved, edited[passage.interview].turns)
  if reached.has(trimmed) { trimmed } else { moved }
}

// Passages that go to one place become one.
pub fn gathered(codings: Codings, places: Places) -> Codings {
  claim every passage, was in codings {
    places.get(passage) is some(place) and result.get(place) is some(now) and now.holds(was)
  }

  claim every place, _ in result {
    any passage, _ in codings { places.get(passage) == place }
  }

  claim every place, now in result {
    every code in now.codes {
      any passage, was in codings { places.get(passage) == place and was.codes.has(code) }
    }
  }

  in_order = codings.keys().sorted_by(it => it.order())
  var found = Codings()
  for at, passage in in_order {
    invariant every it in in_order[..at] {
      places.get(it) is some(place) and found.get(place) is some(now) and now.holds(codings[it])
    }

    found.get_or_insert(places[passage], Coding {}).join(codings[passage])
  }

  found
}

// What the researcher is told before she saves. The passages are at their old places.
pub data Effects {
  empties_a_turn: Bool,
  emptied: List<Passage>,
  stretched: List<Passage>,
  joined: List<Passage>,
}

pub fn Effects.is_refused(self) -> Bool { @empties_a_turn or not @emptied.is_empty() }

pub fn TurnEdits.effects(self, interviews: Interviews, codings: Codings) -> Effects {
  edited = @edited(interviews)
  places = @places(codings, edited)
  passages = codings.keys().sorted_by(passage => passage.order())
  var arrivals = Map<Passage, Int>()
  for _, place in places { arrivals.increment(place) }
  Effects {
    empties_a_turn: @splices.any(((id, turn), _) => is_wordless(edited[id].turns[turn].text)),
    emptied: passages.filter(it => has_words(it, interviews) and not has_words(places[it], edited)),
    stretched: passages.filter(
      passage => @meets_an_end(
        passage,
        (it, offset) => it.start < offset < it.end and not is_wordless(it.text),
      )
    ),
    joined: passages.filter(passage => arrivals[places[passage]] > 1),
  }
}

fn is_wordless(text: Str) -> Bool { unicode.trim(text).is_empty() }

fn has_words(passage: Passage, interviews: Interviews) -> Bool {
  turns = interviews[passage.interview].turns
  for turn in passage.start.turn..min(passage.end.turn + 1, turns.size) {
    span = passage.span_in(turn, turns[turn].text.size) else continue
    if not is_wordless(span.cut_from(turns[turn].text)) { return true }
  }

  false
}
