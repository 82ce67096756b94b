// One transcript, as a sheet of paper.
import ../rules/interview { InterviewId }
import ../state/desk
import ./marked_text { MarkedText, Note }

pub view Reader(id: InterviewId) {
  live notes = desk.current.codings
    .filter((passage, _) => passage.interview == id)
    .map((passage, coding) => Note { passage, coding })
    .sorted_by(note => note.passage.order())

  shown = desk.current.interviews.get(id) else return

  <div class="reader">
    <article class="sheet-of-paper">
      <header>
        <hgroup>
          <h2>{shown.title}</h2>
          <p>"Select any words to code them. Click an underline to change it."</p>
        </hgroup>
      </header>
      for index, turn in shown.turns key index {
        participant = shown.participant(turn.speaker)
        <div class="turn" id="turn-{index}" class.uncounted={participant is none}>
          <span class="speaker">{participant else turn.speaker}</span>
          <MarkedText
            turn={index}
            text={turn.text}
            notes={@notes.filter(note => note.passage.start.turn <= index <= note.passage.end.turn)}
          />
        </div>
      }
    </article>
  </div>
}
