// Adds an interview. The draft outlasts the dialog, so a stray Escape loses nothing.
import icons { Icon }
import uploads
import widgets/dialog
import widgets/toasts
import ../rules/interview { Interview, Role, guess_roles }
import ../rules/reading/labels { no_speaker }
import ../rules/transcript
import ../state/desk
import ../state/leaving
import ../state/place
import ./roles_field { RolesField }

var is_open = false
var title = ""
var pasted = ""
var corrections = Map<Text, Role>()

live turns = transcript.parse(@pasted)
live has_labels = @turns.any(turn => turn.speaker != no_speaker)
live draft = make_draft()

fn make_draft() -> Interview {
  chosen_title: Text = if @title.is_blank() { desk.current.next_title() } else { @title.trim() }
  var roles = guess_roles(chosen_title, @turns)
  for speaker, role in @corrections {
    if roles.has(speaker) { roles[speaker] = role }
  }

  Interview { title: chosen_title, turns: @turns, roles }
}

task guard_draft {
  run while not @pasted.is_blank()

  await leaving.ask_before_closing()
}

pub fn open() { @is_open = true }

fn discard() {
  (@is_open, @title, @pasted) = (false, "", "")
  @corrections.clear()
}

fn add() {
  finished = copy @draft
  place.show_interview(desk.change((edit study) => study.add_interview(finished)))
  discard()
}

action read_file(files: List<File>) {
  restart if running

  [file] = files else return toasts.show("Add one transcript at a time.")
  text = await Files.read_text(file) else return toasts.show(
    "That isn’t a plain text file. Copy its words and paste them instead.",
    kind: :error,
  )
  if @title.is_blank() { @title = Files.name(file).cut_last('.').0 }
  @pasted = text
  @corrections.clear()
}

pub view PasteDialog() {
  if not @is_open { return }
  <dialog.AlertDialog class="roomy" aria-label="Add an interview" on.close={@is_open = false}>
    <h2>"Add an interview"</h2>
    <form on.submit={add()}>
      <label>"Title" <input value={edit @title} placeholder={desk.current.next_title()}/></label>
      <label>
        "Transcript"
        <textarea
          value={edit @pasted}
          autofocus
          placeholder="Interviewer: How did it start?\nAna: It was meant to be for a month…"
          on.drop={if not event.files.is_empty() { read_file(event.files) }}
        ></textarea>
      </label>
      if @has_labels {
        <RolesField id={none} draft={@draft} on.change={@corrections[value.speaker] = value.role}/>
        if @draft.problem() is some(problem) { <p class="alert warning">{problem}</p> }
      } else if not @pasted.is_blank() {
        <p class="alert warning">
          "No speakers were found. Start each turn with a name and a colon, as in “Ana: …”, so that your own words can be left out."
        </p>
      }
      <footer>
        <uploads.FileButton
          class="ghost aside"
          accept=".txt,.md,.vtt,.srt"
          multiple={false}
          on.files={read_file(value)}
        >
          <Icon name={icons.file_text}/>"Open a text file"
        </uploads.FileButton>
        <button type="button" on.click={discard()}>"Cancel"</button>
        <button class="primary" disabled={not @has_labels or @draft.problem() is not none}>
          "Add interview"
        </button>
      </footer>
    </form>
  </dialog.AlertDialog>
}
