// Says so when what's on the screen isn't the researcher's own saved work.
import ../state/desk
import ./export_items { download }
import ./study_menu { download_backup, download_unread_text, offer_new_study }

pub view Banner() {
  <div role="status">
    if desk.rival_text is not none {
      <WhichVersion/>
    } else if desk.has_save_failed {
      <p class="banner urgent">
        "This browser couldn’t save your latest changes. "
        <button class="link" on.click={download_backup()}>"Download a backup now"</button>
      </p>
    } else if desk.is_unreadable {
      <p class="banner urgent">
        "The study that was saved here can’t be read, so this is the sample. "
        if desk.unreadable_texts.last() is some(text) {
          <button class="link" on.click={download_unread_text(text)}>"Download its text"</button>
          " now, or later from the menu at the top right. "
        }
        <button class="link" on.click={offer_new_study()}>"Open a backup or start again"</button>
      </p>
    } else if desk.is_sample {
      <p class="banner">
        "These interviews are invented, so try anything. "
        <button class="link" on.click={offer_new_study()}>"Start your own study"</button>
      </p>
    }
  </div>
}

view WhichVersion() {
  fn download_rival() {
    desk.catch_up()
    if desk.rival_text is some(text) { download("Other tab’s study.json", text) }
  }

  <div class="banner urgent stack">
    <p>
      "Another tab saved after this one failed to. This tab will save nothing until you choose which version to keep. The other will be lost, so download a backup first."
    </p>
    <div class="row">
      <button class="link" on.click={download_backup()}>"Download this tab’s version"</button>
      <button class="link" on.click={download_rival()}>"Download the other tab’s version"</button>
      <button class="small" on.click={desk.keep_own_version()}>"Keep this tab’s version"</button>
      <button class="small" on.click={desk.keep_rival_version()}>
        "Keep the other tab’s version"
      </button>
    </div>
  </div>
}
