// Works out what has changed when some words of a turn are retyped.
import unicode
import ./passage { Passage, Span }
import ./snapping
import ./splice { Splice }
import ./turn_edits { TurnEdits }
import ./typed_name

// The selection is whole words of one turn, which has this text.
pub fn retype(selection: Passage, text: Str, typed: Str) -> TurnEdits {
  require selection.start.offset < selection.end.offset <= text.size

  selected = Span { start: selection.start.offset, end: selection.end.offset }
  var changes = TurnEdits { retyped: selection }
  if typed == selected.cut_from(text) { return changes }
  found = splices(text, selected, if typed_name.key(typed).is_empty() { "" } else { typed })
  if not found.is_empty() {
    changes.splices[(selection.interview, selection.start.turn)] = found
  }

  changes
}

fn splices(text: Str, selected: Span, typed: Str) -> List<Splice> {
  (before, lead) = unicode.split_suffix_where(text[..selected.start], it => it.is_space())
  (trail, after) = unicode.split_prefix_where(text[selected.end..], it => it.is_space())
  was = pieces(text[before.size..text.size - after.size])
  now = tidied(pieces("{lead}{typed}{trail}"), before, after)
  var found = List<Splice>(), start = before.size
  for (gone, added) in lined_up(was, now) {
    if gone != added {
      found.push(Splice { start, end: start + gone.size, text: added })
    }

    start += gone.size
  }

  found
}

// Gaps and words by turns, with a gap at each end. A gap may be empty.
fn pieces(text: Str) -> List<Text> {
  var found = List<Text>(), at = 0
  for word in snapping.words(text) {
    found.push(text[at..word.start])
    found.push(word.cut_from(text))
    at = word.end
  }

  found.push(text[at..])
  found
}

// Leaves no gap doubled or at the edge of the turn, and no word run into one that wasn't selected.
fn tidied(take typed: List<Text>, before: Str, after: Str) -> List<Text> {
  for at in 0..typed.size by 2 {
    if typed[at].char_count() > 1 {
      typed[at] = if typed[at].has('\n') { "\n" } else { " " }
    }
  }

  last = typed.size - 1
  if before.is_empty() { typed[0] = "" }
  if after.is_empty() { typed[last] = "" }
  if run_together(before, typed.join("") + after) { typed[0] = " " }
  if run_together(typed.join(""), after) { typed[last] = " " }
  typed
}

fn run_together(left: Str, right: Str) -> Bool {
  snapping.words(left + right).size < snapping.words(left).size + snapping.words(right).size
}

// Pairs the old text with the new, a piece at a time, but for the words from the first that differs
// to the last, which make one pair.
fn lined_up(was: [Text], now: [Text]) -> List<(Text, Text)> {
  if was == now { return [] }
  room = min(was.size, now.size) - 1
  var front = 0, back = 0
  while front < room and was[front + 1] == now[front + 1] { front += 2 }
  while front + back < room and was[was.size - back - 2] == now[now.size - back - 2] { back += 2 }
  side_by_side(was[..front], now[..front])
    + as_one_change(was[front..was.size - back], now[front..now.size - back])
    + side_by_side(was[was.size - back..], now[now.size - back..])
}

fn side_by_side(was: [Text], now: [Text]) -> List<(Text, Text)> {
  List.filled_by(was.size, at => (was[at], now[at]))
}

fn as_one_change(was: [Text], now: [Text]) -> List<(Text, Text)> {
  // If inserted words took the place of a gap, they'd join a passage that ends with that gap.
  if was.size == 1 or now.size == 1 { return [("", now.join("")), (was.join(""), "")] }
  side_by_side(gap_words_gap(was), gap_words_gap(now))
}

fn gap_words_gap(all: [Text]) -> List<Text> {
  [all[0], all[1..all.size - 1].join(""), all[all.size - 1]]
}
