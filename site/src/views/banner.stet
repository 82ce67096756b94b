// Says so when what's on the screen isn't the researcher's own saved work.
import ../state/desk
import ./study_menu { download_backup, offer_new_study }

pub view Banner() {
  <div role="status">
    if desk.has_save_failed {
      <p class="banner urgent">
        "This browser couldn’t save your latest changes. "
        <button class="link" on.click={download_backup()}>"Download a backup now"</button>
      </p>
    } else if desk.is_unreadable {
      <p class="banner urgent">
        "The study that was saved here can’t be read, so this is the sample. "
        <button class="link" on.click={offer_new_study()}>"Open a backup or start again"</button>
      </p>
    } else if desk.is_sample {
      <p class="banner">
        "These interviews are invented, so try anything. "
        <button class="link" on.click={offer_new_study()}>"Start your own study"</button>
      </p>
    }
  </div>
}
