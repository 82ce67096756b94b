// Retypes some words of one turn.
import icons { Icon }
import widgets/dialog
import ../rules/bookmark { Bookmark }
import ../rules/correcting
import ../rules/interview { Interview }
import ../rules/passage { Passage }
import ../rules/snapping
import ../rules/turn_edits { Effects }
import ../state/desk
import ../state/editing
import ./effects_notice { EffectsNotice }

// `text` is the whole turn's, as the researcher saw it.
data Selected { words: Passage, text: Text, held: Bookmark }

var selected: Selected? = none

pub view CorrectButton(within: Interview, open: Passage) {
  fn begin(words: Passage) {
    text = within.turns[words.start.turn].text
    @selected = Selected { words, text, held: Bookmark(words, desk.current) }
    editing.finish()
  }

  if snapping.to_whole_words(open, within.turns) is some(words)
      and words.start.turn == words.end.turn {
    <button class="small" on.click={begin(words)}>
      <Icon name={icons.pencil}/>"Correct these words"
    </button>
  }
}

pub view CorrectDialog() {
  if @selected is some(it) {
    <Correction words={it.words} text={it.text} held={it.held}/>
  }
}

view Correction(words: Passage, text: Str, held: Bookmark) {
  var typed: Text = text[words.start.offset..words.end.offset]
  live changes = correcting.retype(words, text, @typed)
  live effects: Effects? = if held.passage_in(desk.current) is none {
    none
  } else {
    desk.current.effects_of(@changes)
  }

  live can_save = not @changes.splices.is_empty() and @effects is some(it) and not it.is_refused()

  fn close() {
    Window.focus("turn-{words.start.turn}")
    @selected = none
  }

  // If the tab has missed a change that matters here, it shows that instead of saving.
  fn save() {
    shown = copy @effects
    desk.catch_up()
    if @effects != shown { return }
    desk.change_at(held, (edit study, _) => {
      study.edit_turns(@changes) catch _ { panic("its effects were checked") }
    })

    close()
  }

  <dialog.AlertDialog class="roomy" aria-label="Correct words" on.close={close()}>
    <h2>"Correct these words"</h2>
    <blockquote>{text[words.start.offset..words.end.offset]}</blockquote>
    <form on.submit={save()}>
      <label>"Change them to" <textarea value={edit @typed} autofocus></textarea></label>
      <div class="stack" role="status">
        if @effects is some(it) {
          <EffectsNotice effects={it}/>
        } else {
          <p class="alert danger">
            "Another tab has changed this transcript, so this can’t be saved. Select the words again."
          </p>
        }
      </div>
      <footer>
        <button type="button" on.click={close()}>"Cancel"</button>
        <button class="primary" disabled={not @can_save}>"Save"</button>
      </footer>
    </form>
  </dialog.AlertDialog>
}
