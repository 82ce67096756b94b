// What can be done with the study as a whole.
import icons { Icon }
import uploads
import widgets/dialog
import widgets/menus
import ../rules/backup
import ../rules/study { Study }
import ../state/desk
import ../state/editing
import ../state/place
import ./export_items { ExportItems, download }
import ./replace_dialog { ReplaceDialog }

type Job = renaming | replacing | starting

var job: Job? = none

pub fn offer_new_study() { @job = :starting }

pub fn download_backup() {
  download("{desk.current.title}.json", backup.write(desk.current))
}

pub fn download_unread_text(text: Str) { download("Unreadable study.txt", text) }

pub view StudyMenu() {
  <menus.Menu class="ghost" aria-label="Study menu">
    view label() {
      <span class="title">{desk.current.title}</span> <Icon name={icons.chevron_down}/>
    }
    <menus.MenuItem on.click={@job = :renaming}>"Rename study"</menus.MenuItem>
    <menus.MenuItem on.click={@job = :replacing}>"Replace across the study"</menus.MenuItem>
    <menus.MenuItem on.click={download_backup()}>"Download a backup"</menus.MenuItem>
    for index, text in desk.unreadable_texts key index {
      <menus.MenuItem on.click={download_unread_text(text)}>
        "Download the unreadable study"
        if index > 0 { " ({index + 1})" }
      </menus.MenuItem>
    }
    <menus.MenuItem on.click={offer_new_study()}>"Start or open another study"</menus.MenuItem>
    <hr/>
    <ExportItems themes={desk.codebook.outline()} name={desk.current.title}/>
  </menus.Menu>
  match @job {
    some(:renaming) => <RenameDialog key={desk.current.title}/>
    some(:replacing) => <ReplaceDialog on.close={@job = none}/>
    some(:starting) => <StartDialog/>
    none => {}
  }
}

view RenameDialog() {
  var title = desk.current.title

  fn save() {
    desk.change((edit changed) => changed.title = @title.trim())
    @job = none
  }

  <dialog.Dialog aria-label="Rename study" on.close={@job = none}>
    <h2>"Rename study"</h2>
    <form on.submit={save()}>
      <label>"Title" <input value={edit @title}/></label>
      <footer>
        <button type="button" on.click={@job = none}>"Cancel"</button>
        <button class="primary" disabled={@title.is_blank()}>"Save"</button>
      </footer>
    </form>
  </dialog.Dialog>
}

view StartDialog() {
  var title = ""
  var is_unreadable = false

  action open_backup(file: File) {
    restart if running

    text = await Files.read_text(file)
    if backup.read(text else "") is some(found) {
      replace_with(found)
    } else {
      @is_unreadable = true
    }
  }

  <dialog.Dialog class="roomy" aria-label="Start a study" on.close={@job = none}>
    <h2>"Start a study"</h2>
    <form
      on.submit={replace_with(Study(if @title.is_blank() { "My study" } else { @title.trim() }))}
    >
      if desk.current != desk.sample_study {
        <p class="alert warning">
          <span>
            "This browser keeps one study, so “{desk.current.title}” will be replaced. "
            <button type="button" class="link" on.click={download_backup()}>
              "Download a backup first"
            </button>
          </span>
        </p>
      }
      <label>"Title" <input value={edit @title} placeholder="My study" autofocus/></label>
      if @is_unreadable {
        <p class="alert danger" role="alert">
          "That file isn’t a backup from this page, or it’s damaged."
        </p>
      }
      <footer>
        <uploads.FileButton
          class="ghost"
          accept=".json"
          multiple={false}
          on.files={for file in value { open_backup(file) }}
        >
          "Open a backup"
        </uploads.FileButton>
        <button type="button" class="ghost aside" on.click={replace_with(desk.sample_study)}>
          "Open the sample"
        </button>
        <button type="button" on.click={@job = none}>"Cancel"</button>
        <button class="primary">"Start study"</button>
      </footer>
    </form>
  </dialog.Dialog>
}

fn replace_with(next: Study) {
  editing.finish()
  desk.change((edit changed) => changed = next)
  place.show(:transcripts)
  @job = none
}
