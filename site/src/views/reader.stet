// One transcript, as a sheet of paper.
import icons { Icon }
import ../rules/interview { InterviewId }
import ../state/desk
import ./interview_dialog { InterviewDialog }
import ./marked_text { MarkedText, Note }
import ./passage_editor { PassageEditor }
import ./speaker_menu { SpeakerMenu }
import ../state/editing
import ../state/selection
import ../rules/study { Coding }

pub view Reader(id: InterviewId) {
  var is_describing = false
  live notes = notes_on(id)

  shown = desk.current.interviews.get(id) else return

  <div
    class="reader scroller"
    on.mount={selection.listen()}
    on.pointerdown={if event.button == 0 and not event.touch { selection.press_mouse() }}
  >
    <article class="sheet-of-paper">
      <header>
        <hgroup>
          <h2>{shown.title}</h2>
          <p>"Select any words to code them. Click an underline to change it."</p>
        </hgroup>
        <button class="ghost" on.click={@is_describing = true}>
          <Icon name={icons.pencil}/>"Edit"
        </button>
      </header>
      for index, turn in shown.turns key index {
        participant = shown.participant(turn.speaker)
        <div class="turn" id="turn-{index}" class.uncounted={participant is none}>
          <SpeakerMenu id={id} within={shown} turn={index}/>
          <MarkedText
            turn={index}
            text={turn.text}
            notes={@notes.filter(note => note.passage.start.turn <= index <= note.passage.end.turn)}
          />
        </div>
      }
    </article>
    if selection.selected is some(words) and words.interview == id {
      <button
        class="primary code-selection"
        on.mousedown.prevent={}
        on.click={selection.begin_coding(words)}
      >
        "Code the selection"
      </button>
    }
    if editing.open is some(open) { <PassageEditor within={shown} open={open} key={open}/> }
  </div>
  if @is_describing {
    <InterviewDialog id={id} saved={shown} on.close={@is_describing = false}/>
  }
}

// A new selection gets a note too, so that it stays marked while it's being coded.
fn notes_on(id: InterviewId) -> List<Note> {
  var codings = desk.current.codings.filter((passage, _) => passage.interview == id)
  if editing.open is some(open) { _ = codings.get_or_insert(open, Coding {}) }
  codings.map((passage, coding) => Note { passage, coding }).sorted_by(note => note.passage.order())
}
