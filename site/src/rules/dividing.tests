// Gives away words of a drawn interview, against a model that only knows who said each word. A word
// is one Chinese character, so that it needs no space beside it, and no two are the same.
import unicode
import ./coding { Coding }
import ./interview { Interview, InterviewId, Role }
import ./passage { Passage, Point }
import ./study { Study }
import ./transcript { Turn }

const word_count = 8
const first_word = 0x4e00

type Word = Size where it < word_count
type Speaker = sam | ana | bo

// What comes before a word.
table Gap  | text: Str {
  nothing  | ""
  space    | " "
  line     | "\n"
  wide     | " \u{3000}"
  new_turn | ""
}

// A passage from the search, or from an old study, can have spacing at its ends.
data Tag { first: Word, last: Word, has_gap_before: Bool, has_gap_after: Bool } where first <= last

// It stops at the end of the first word's turn.
data Gift { first: Word, last: Word, to: Speaker } where first <= last

data Model { gaps: [Gap; word_count], speakers: [Speaker; word_count] }

fn spelled(word: Int) -> Text {
  "{Char.of(first_word + word) else panic("it's a character")}"
}

fn Model.turns(self) -> List<Turn> {
  var turns = List<Turn>()
  for word, gap in @gaps {
    if word == 0 or gap == :new_turn {
      turns.push(Turn { speaker: @speakers[word].name, text: spelled(word) })
    } else {
      turns[turns.size - 1].text.add(gap.text + spelled(word))
    }
  }

  turns
}

fn place_of(turns: [Turn], word: Int, shift: Int) -> Point {
  for turn, said in turns {
    if said.text.find_bytes(spelled(word)) is some(at) { return Point { turn, offset: at + shift } }
  }

  panic("a word was lost")
}

fn passage_in(turns: [Turn], first: Word, last: Word, before: Int = 0, after: Int = 0) -> Passage {
  Passage {
    interview: InterviewId(1),
    start: place_of(turns, first, -before),
    end: place_of(turns, last, spelled(last).size + after),
  }
}

fn Model.passage(self, tag: Tag) -> Passage {
  before = if tag.has_gap_before and tag.first > 0 { @gaps[tag.first].text.size } else { 0 }
  after = if tag.has_gap_after { @gaps.get(tag.last + 1)?.text.size else 0 } else { 0 }
  passage_in(@turns(), tag.first, tag.last, before: before, after: after)
}

// Returns the last word that's given.
fn Model.give(edit self, gift: Gift) -> Word {
  var opening = gift.first, last = gift.first
  while opening > 0 and @gaps[opening] != :new_turn { opening -= 1 }
  while last < gift.last and @gaps[last + 1] != :new_turn { last += 1 }
  if last + 1 < word_count and @gaps[last + 1] != :new_turn {
    (@gaps[last + 1], @speakers[last + 1]) = (:new_turn, @speakers[opening])
  }

  (@gaps[gift.first], @speakers[gift.first]) = (:new_turn, gift.to)
  last
}

// The second interview is a copy of the first, with the same passages.
fn Model.study(self, tags: [Tag]) -> Study {
  var study = Study("Drawn")
  roles = Map.of(Speaker.all, speaker => ("{speaker.name}", Role.participant(speaker.name)))
  for title in ["First", "Second"] {
    interview = study.add_interview(Interview { title, turns: @turns(), roles })
    for number, tag in tags {
      passage = Passage { ..@passage(tag), interview }
      study.set_code(passage, study.add_code("{title} {number}"), true)
      study.set_memo(passage, "Memo {number}")
    }
  }

  study
}

fn coded_words(study: Study) -> List<(Text, Coding)> {
  study.codings.map((passage, coding) => {
    var words = ""
    for turn, said in study.interviews[passage.interview].turns {
      span = passage.span_in(turn, said.text.size) else continue
      for it in span.cut_from(said.text).chars {
        if not it.is_space() { words.push_char(it) }
      }
    }

    (words, coding)
  })
}

test "just the given words change speaker, and each passage keeps its words, codes and memo" (
  drawn: Model,
  tags: List<Tag>,
  gifts: List<Gift>,
) {
  before = drawn.study(tags)
  var model = drawn, study = copy before
  for gift in gifts {
    words = passage_in(study.interviews[InterviewId(1)].turns, gift.first, model.give(gift))
    study.give_words(words, gift.to.name)
    turns = study.interviews[InterviewId(1)].turns
    expect turns.map(turn => Turn { ..turn, text: unicode.trim(turn.text) }) == model.turns()
    expect turns == model.turns() or tags.any(tag => tag.has_gap_before or tag.has_gap_after)
    expect coded_words(study) == coded_words(before)
    expect study.interviews[InterviewId(2)] == before.interviews[InterviewId(2)]
  }
}

// Ana's turn has the selection between two stars. Returns the turns, with Sam's in angle brackets.
fn given(marked: Str) -> Text {
  [before, selected, _] = marked.split('*').list() else panic("it needs two stars")
  turns: List<Turn> = [Turn { speaker: "Ana", text: marked.replace("*", "") }]
  var study = Study("Marks")
  interview = study.add_interview(Interview { title: "Visit", turns, roles: Map() })
  (start, end) =
    (Point { turn: 0, offset: before.size }, Point { turn: 0, offset: before.size + selected.size })
  study.give_words(Passage { interview, start, end }, "Sam")
  study.interviews[interview].turns
    .map(turn => if turn.speaker == "Sam" { "<{turn.text}>" } else { turn.text })
    .join("|")
}

test given {
  "*All of it.*"             => "<All of it.>"
  "*First* and last."        => "<First>|and last."
  "First and\n*last*."       => "First and|<last.>"
  "So (“*why*?”) no."        => "So|<(“why?”)>|no."
  "The c*af*é shut."         => "The|<café>|shut."
  "High.* Why? *No."         => "High.|<Why?>|No."
  "High.* *No."              => "High. No."
  "\u{3000}*Why?*\u{3000}"   => "<\u{3000}Why?\u{3000}>"
  "High. —*So you*—” No."    => "High.|<—So you—”>|No."
  "High — *why* — no."       => "High —|<why>|— no."
  "High—*why*—“no”."         => "High|<—why—>|“no”."
  "太高。*为什么*？「不」。" => "太高。|<为什么？>|「不」。"
  "……「*为什么*？」"         => "<……「为什么？」>"
}

test "two passages that differ only by the space at a cut both keep their memos" {
  model = Model { gaps: [Gap.space; word_count], speakers: [Speaker.ana; word_count] }
  plain = Tag { first: 2, last: 3, has_gap_before: false, has_gap_after: false }
  var study = model.study([
    plain,
    each(Tag { ..plain, has_gap_before: true }, Tag { ..plain, has_gap_after: true }),
  ])
  study.give_words(model.passage(plain), "sam")
  expect study.codings.map((_, coding) => coding.memo) == ["Memo 0", "Memo 1", "Memo 0", "Memo 1"]
}
