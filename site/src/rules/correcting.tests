// Retypes words of a drawn interview, against a model in which a passage is a range of numbered
// words.
import ./coding { Coding, Codings }
import ./interview { Interview, InterviewId }
import ./passage { Point }
import ./splice
import ./study { NoWords, Study }
import ./transcript { Turn }

// The turn has the selection between two stars.
fn corrected(marked: Str, typed: Str) -> Text {
  [before, selected, _] = marked.split('*').list() else panic("it needs two stars")
  text = marked.replace("*", "")
  selection = first_turn(before.size, before.size + selected.size)
  splice.applied(text, retype(selection, text, typed).splices.values().flat_map(it => it))
}

test corrected {
  "The *rnet* is high", "café rent" => "The café rent is high"
  "is *high and* the", ""           => "is the"
  "is *high* now", "\u{200b}"       => "is now"
  "*is high and the*", "is  the"    => "is the"
  "*a b c d e*", " A b  d E\n"      => "A b d E"
  "*Well,* no.", ""                 => "no."
  "No,\n*well.*", " "               => "No,"
  "One.\n*Um,* two.", ""            => "One.\ntwo."
  "*One.\nTwo.*", "One. Two."       => "One. Two."
  "I *nap.*", "nap.\n\nSam: No"     => "I nap.\nSam: No"
  "我住在*北京*。", "某市"          => "我住在某市。"
  "我*住在*北京。", ""              => "我北京。"
  "High*—*why", ""                  => "High why"
  "Ana*和*Bo", "and"                => "Ana and Bo"
  "*High—why*", "High, why"         => "High, why"
  "*a \u{3000}b*", "a \u{3000}b"    => "a \u{3000}b"
}

const turn_size = 4
const word_count = 12

// With so few spellings, the typed words often agree with the old ones at either end.
table Spelling | text: Str {
  short        | "a"
  accented     | "café,"
  unspaced     | "京"
}

type Word = Size where it < word_count
type Typed = List<Spelling> where it.size <= 5

data Words { first: Word, last: Word } where first <= last
data Said { turn: Size, spelling: Spelling }

fn spelled(words: [Spelling]) -> Text { words.map(it => it.text).join(" ") }

fn turns_of(words: [Said]) -> List<Turn> {
  List.filled_by(word_count / turn_size, turn => Turn {
    speaker: "L{turn}",
    text: spelled(words.filter(it => it.turn == turn).map(it => it.spelling)),
  })
}

fn passage_of(words: [Said], first: Int, last: Int) -> Passage {
  (start, end) = (end_of(words, first), end_of(words, last))
  Passage {
    interview: InterviewId(1),
    start: Point { ..start, offset: start.offset - words[first].spelling.text.size },
    end,
  }
}

fn end_of(words: [Said], word: Int) -> Point {
  turn = words[word].turn
  Point { turn, offset: turns_of(words[..word + 1])[turn].text.size }
}

test "a correction changes just the words that differ, and their passages follow as in the model" (
  spellings: [Spelling; word_count],
  drawn: List<Words>,
  selection: Words,
  typed: Typed,
) {
  was = List.filled_by(word_count, at => Said { turn: at / turn_size, spelling: spellings[at] })
  tags = Set.of(drawn).keys().sorted_by(it => (it.first, it.last))
  var study = Study("Drawn")
  _ = study.add_interview(Interview { title: "Visit", turns: turns_of(was), roles: Map() })
  codes = List.filled_by(tags.size, number => study.add_code("Code {number}"))
  for number, tag in reverse tags {
    study.set_code(passage_of(was, tag.first, tag.last), codes[number], true)
    study.set_memo(passage_of(was, tag.first, tag.last), "Memo {number}")
  }

  // The selection stops at the end of its turn. The words `from..to` give way to `added`.
  turn = selection.first / turn_size
  last = min(selection.last, (turn + 1) * turn_size - 1)
  var from: Int = selection.first, to = last + 1, added: List<Spelling> = typed
  while from < to and added.first() == spellings[from] { (from, added) = (from + 1, added[1..]) }
  while from < to and added.last() == spellings[to - 1] {
    (to, added) = (to - 1, added[..added.size - 1])
  }

  now = was[..from] + added.map(spelling => Said { turn, spelling }) + was[to..]
  var expected = Codings(), stretched = 0
  var is_refused = not now.any(it => it.turn == turn)
  for number, tag in tags {
    old_words = List.filled_by(to - from, at => from + at).count(at => tag.first <= at <= tag.last)
    has_selection = tag.first <= selection.first and last <= tag.last
    gets_added = has_selection
      or if from == to { tag.first < from <= tag.last } else { old_words > 0 }
    if 0 < old_words < to - from and not added.is_empty() { stretched += 1 }
    had = List.filled_by(word_count, at => tag.first <= at <= tag.last)
    has = had[..from] + List.filled(added.size, gets_added) + had[to..]
    (some(start), some(end)) = (has.find_where(it => it), has.find_last_where(it => it)) else {
      is_refused = true
      continue
    }

    edit coding = expected.get_or_insert(passage_of(now, start, end), Coding {})
    coding.codes.add(codes[number])
    coding.memo = "{coding.memo}\n\nMemo {number}".trim()
  }

  changes = retype(passage_of(was, selection.first, last), turns_of(was)[turn].text, spelled(typed))
  if is_refused {
    expect study.edit_turns(changes) fails NoWords {}
    return
  }

  effects = study.effects_of(changes)
  expect effects.stretched.size == stretched
  expect effects.joined.size == tags.size - expected.count((_, it) => it.codes.size == 1)
  study.edit_turns(changes)
  expect study.interviews[InterviewId(1)].turns == turns_of(now)
  expect study.codings == expected
}

// Unlike the model's words, these can have any spacing or none.
table Scrap | text: Str {
  word      | "a"
  space     | " "
  other     | "not"
  line      | "\n"
  unspaced  | "京"
  dash      | "—"
  wide      | "\u{3000}"
}

type Between = Size where it <= word_count

fn written(scraps: [Scrap]) -> Text { scraps.map(it => it.text).join("") }

fn without_spacing(text: Str) -> Text { unicode.words(text).join("") }

test "a passage that has all of the selected words has all of the correction, and gains no more" (
  scraps: [Scrap; word_count],
  places: [Between; 4],
  front: List<Scrap>,
  back: List<Scrap>,
  keeps_selection: Bool,
) {
  text = written(scraps)
  said = Turn { speaker: "Ana", text }
  [from, first, last, to] =
    places.map(it => written(scraps[..it]).size).sorted() else panic("there are four")
  selection = snapping.to_whole_words(first_turn(first, last), [said]) else return
  (start, end) = (selection.start.offset, selection.end.offset)
  (before, selected, after) =
    (text[min(from, start)..start], text[start..end], text[end..max(to, end)])
  typed = "{written(front)}{if keeps_selection { selected } else { "a" }}{written(back)}"

  var study = Study("Drawn")
  _ = study.add_interview(Interview { title: "Visit", turns: [said], roles: Map() })
  coding = Coding { codes: Set.of([study.add_code("Safety")]), memo: "Firm" }
  study.set_coding(first_turn(start - before.size, end + after.size), coding)
  study.edit_turns(retype(selection, text, typed))
  expect study.codings.values() == [coding]
  now = study.codings.keys()[0]
  quote = study.interviews[now.interview].turns[0].text[now.start.offset..now.end.offset]
  expect without_spacing(quote) == without_spacing("{before}{typed}{after}")
}

fn first_turn(start: Size, end: Size) -> Passage {
  Passage {
    interview: InterviewId(1),
    start: Point { turn: 0, offset: start },
    end: Point { turn: 0, offset: end },
  }
}
