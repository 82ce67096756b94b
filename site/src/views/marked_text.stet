// A turn's words, with an underline for each code and a note in the margin for each passage.
import ../rules/marking { Mark, Stripe }
import ../rules/passage { Passage, Point }
import ../rules/study { Coding }
import ../state/desk
import ./code_chip { CodeChip }

pub data Note { key passage: Passage, coding: Coding }

pub view MarkedText(turn: Size, text: Str, notes: [Note]) {
  <p class="words">
    for run in marking.runs(text, marks_in(turn, text.size, notes)) {
      for note in notes if note.passage.start == (Point { turn, offset: run.start }) {
        <MarginNote note={note}/>
      }
      <span class="run">
        <Underlined text={run.text} stripes={run.stripes}/>
      </span>
    }
  </p>
}

fn marks_in(turn: Size, size: Size, notes: [Note]) -> List<Mark> {
  var marks = List<Mark>()
  for note in notes {
    span = note.passage.span_in(turn, size) else continue
    if note.coding.codes.is_empty() {
      marks.push(Mark { passage: note.passage, span, color: none })
    }

    for code in note.coding.codes {
      marks.push(Mark { passage: note.passage, span, color: desk.codebook.color(code) })
    }
  }

  marks
}

// Each stripe wraps the rest, since an element has only one bottom border.
pub view Underlined(text: Str, stripes: [Stripe]) {
  if stripes.first() is some(stripe) {
    <span
      class="stripe"
      class.uncoded={stripe.mark.color is none}
      style.--hue={stripe.mark.color?.hue else 0}
      style.--lane={stripe.lane}
    >
      <Underlined text={text} stripes={stripes[1..]}/>
    </span>
  } else {
    {text}
  }
}

view MarginNote(note: Note) {
  <span class="margin-note">
    for code in note.coding.codes { <CodeChip id={code}/> }
    if not note.coding.memo.is_empty() { <span class="memo">{note.coding.memo}</span> }
  </span>
}
