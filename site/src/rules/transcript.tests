// Whole transcripts, in which every word has to stay with its speaker. Each rule's own tests are in
// reading/, and those of the roles are in interview.tests.
import ./reading/samples { LabelStyle, RemarkStyle, Speaker, credited, read_back }

test read_back {
  ""                                 => ""
  "Ana:\n\n"                         => ""
  "Ana:\n42."                        => "Ana=42."
  "Just some prose."                 => "Unlabeled=Just some prose."
  "Third visit\nAna: Yes."           => "Unlabeled=Third visit|Ana=Yes."
  "Ana: It was\nlate.\n\nVery late." => "Ana=It was late.\nVery late."
}

test "no text gives an empty turn" (pasted: Text) {
  expect parse(pasted).all(turn => not turn.text.is_empty())
}

test "every word stays with its speaker" (script: List<(Speaker, u8)>) {
  pasted = script.map(((speaker, n)) => "{speaker.name}: word{n}").join("\n")
  said =
    parse(pasted).flat_map(turn => turn.text.words().list().map(word => "{turn.speaker}: {word}"))
  expect said.join("\n") == pasted
}

// What a turn is made of. A line can break at each "~", and "#" is a number that comes only once.
table Phrase      | pattern: Str {
  word            | "word#"
  sentence        | "It was~late#."
  question        | "Why~so#?"
  ends_in_time    | "we# left at~6:30."
  has_time        | "we# left at~6:30~or so"
  has_deadline    | "we# stayed~until 6:30~or so"
  opens_with_time | "Around 6:30,~we# left"
  time_and_colon  | "we# left~at 6:30: no~bus"
  colon           | "the thing# is:~rent"
  ratio           | "about~2:1~odds#"
  address         | "see~https://example.com/#"
  aside           | "[laughs~softly#]"
  parenthesis     | "(the~old (cold#)~flat)"
  unheard         | "so# [inaudible 00:12:03]"
  dash            | "I - I~mean#"
  accents         | "café#~房租"
}

table Gap      | text: Str {
  space        | " "
  line         | "\n"
  windows_line | " \r\n"
  paragraph    | "\n\n"
}

// A piece that has a `remark` is in brackets, and was said by that speaker.
data Piece { phrase: Phrase, breaks: [Bool; 4], gap: Gap, remark: (Speaker, RemarkStyle)? }
data DrawnTurn { speaker: Speaker, style: LabelStyle, first: Piece, rest: List<Piece> }

fn Piece.written(self, number: Int) -> Text {
  var text = ""
  for at, part in @phrase.pattern.replace("#", "{number}").split('~').list() {
    if at > 0 {
      text.add(if @breaks[at % 4] { "\n" } else { " " })
    }

    text.add(part)
  }

  text
}

test "every word of a long turn stays with its speaker, in order" (script: List<DrawnTurn>) {
  // A remark is only recognized if its speaker has a turn somewhere.
  var said = Speaker.all.map(speaker => "{speaker.name}: Hello."), pasted = said.join("\n")
  for turn in script {
    pasted.add("\n{turn.style.pattern.replace("#", turn.speaker.name)}")
    for piece in [turn.first] + turn.rest {
      text = piece.written(said.size)
      if piece.remark is some((speaker, style)) {
        pasted.add("{style.opening.replace("#", speaker.name)}{text}{style.closing}")
        said.append(credited(speaker.name, text))
      } else {
        pasted.add(text)
        said.append(credited(turn.speaker.name, text))
      }

      pasted.add(piece.gap.text)
    }
  }

  expect parse(pasted).flat_map(turn => credited(turn.speaker, turn.text)) == said
}
