// A turn's words, with an underline for each code and a note in the margin for each passage.
import icons { Icon }
import ../rules/coding { Coding }
import ../rules/marking { Mark, Run, Stripe }
import ../rules/passage { Passage, Point }
import ../state/desk
import ../state/editing
import ../state/selection
import ./code_chip { CodeChip }

pub data Note { key passage: Passage, coding: Coding }

// The passage whose note is under the pointer.
var pointed_at: Passage? = none

pub view MarkedText(turn: Size, text: Str, notes: [Note]) {
  <p class="words">
    for run in marking.runs(text, marks_in(turn, text.size, notes)) {
      for note in notes if note.passage.start == (Point { turn, offset: run.start }) {
        <MarginNote note={note}/>
      }
      <Words turn={turn} run={run}/>
    }
  </p>
}

// A click here is only a shortcut. The keys reach the same passage by its note in the margin.
view Words(turn: Size, run: Run) {
  live is_open = run.stripes.any(stripe => stripe.mark.passage == editing.open)
  live is_lit = run.stripes.any(stripe => stripe.mark.passage == @pointed_at)
  live end = Point { turn, offset: run.start + run.text.size }

  <span
    class="run"
    role="presentation"
    data-turn={turn}
    data-start={run.start}
    class.lit={@is_open or @is_lit}
    on.click={
      if selection.is_empty() and run.innermost() is some(mark) { editing.begin(mark.passage) }
    }
  >
    <Underlined text={run.text} stripes={run.stripes}/>
  </span>
  if @is_open and editing.open?.end == @end { <span id="open-line"></span> }
}

fn marks_in(turn: Size, size: Size, notes: [Note]) -> List<Mark> {
  var marks = List<Mark>()
  for note in notes {
    span = note.passage.span_in(turn, size) else continue
    if note.coding.codes.is_empty() {
      marks.push(Mark { passage: note.passage, span, color: none })
    }

    for code in note.coding.codes {
      marks.push(Mark { passage: note.passage, span, color: desk.codebook.color(code) })
    }
  }

  marks
}

// Each stripe wraps the rest, since an element has only one bottom border.
pub view Underlined(text: Str, stripes: [Stripe]) {
  if stripes.first() is some(stripe) {
    <span
      class="stripe"
      class.uncoded={stripe.mark.color is none}
      style.--hue={stripe.mark.color?.hue else 0}
      style.--lane={stripe.lane}
    >
      <Underlined text={text} stripes={stripes[1..]}/>
    </span>
  } else {
    {text}
  }
}

view MarginNote(note: Note) {
  if note.coding.is_empty() { return }
  <button
    class="plain margin-note"
    on.click={editing.begin(note.passage)}
    on.pointerenter={@pointed_at = note.passage}
    on.pointerleave={@pointed_at = none}
  >
    for code in note.coding.codes { <CodeChip id={code}/> }
    if not note.coding.memo.is_empty() {
      <span class="memo-sign" role="img" aria-label="Memo"><Icon name={icons.sticky_note}/></span>
      <span class="memo">{note.coding.memo}</span>
    }
  </button>
}
