// One transcript, as a sheet of paper.
import icons { Icon }
import ../rules/coding { Coding }
import ../rules/interview { Interview, InterviewId }
import ../state/desk
import ../state/editing
import ../state/selection
import ./interview_dialog { InterviewDialog }
import ./marked_text { MarkedText, Note }
import ./passage_editor { PassageEditor }
import ./speaker_menu { SpeakerMenu }

pub view Reader(id: InterviewId) {
  var is_describing = false

  shown = desk.current.interviews.get(id) else return

  <div
    class="reader scroller"
    on.mount={selection.listen()}
    on.pointerdown={if event.button == 0 and not event.touch { selection.press_mouse() }}
  >
    <article class="sheet-of-paper">
      <header>
        <hgroup>
          <h2>{shown.title}</h2>
          <p>"Select any words to code or correct them. Click an underline to change it."</p>
        </hgroup>
        <button class="ghost" on.click={@is_describing = true}>
          <Icon name={icons.pencil}/>"Edit"
        </button>
      </header>
      <Turns id={id} shown={shown}/>
    </article>
    if selection.selected is some(words) and words.interview == id {
      <button
        class="primary code-selection"
        on.mousedown.prevent={}
        on.click={selection.begin_coding(words)}
      >
        "Code the selection"
      </button>
    }
  </div>
  if @is_describing {
    <InterviewDialog id={id} saved={shown} on.close={@is_describing = false}/>
  }
}

// The editor is drawn inside its turn, so that the focus stays nearby when it closes.
view Turns(id: InterviewId, shown: Interview) {
  live notes = notes_on(id)

  for index, turn in shown.turns key index {
    notes_here = @notes.filter(note => note.passage.start.turn <= index <= note.passage.end.turn)
    <div
      class="turn"
      id="turn-{index}"
      tabindex="-1"
      class.uncounted={shown.participant(turn.speaker) is none}
    >
      <SpeakerMenu id={id} within={shown} turn={index}/>
      <MarkedText turn={index} text={turn.text} notes={notes_here}/>
      if editing.open is some(open) and open.end.turn == index {
        <PassageEditor within={shown} open={open} key={open}/>
      }
    </div>
  }
}

// A new selection gets a note too, so that it stays marked while it's being coded.
fn notes_on(id: InterviewId) -> List<Note> {
  var codings = desk.current.codings.filter((passage, _) => passage.interview == id)
  if editing.open is some(open) { _ = codings.get_or_insert(open, Coding {}) }
  codings.map((passage, coding) => Note { passage, coding }).sorted_by(note => note.passage.order())
}
