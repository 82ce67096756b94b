import site
import widgets/dialog
import widgets/tabs
import widgets/toasts
import widgets/tooltips
import ./state/place
import ./views/themes_screen { ThemesScreen }
import ./views/participants_screen { ParticipantsScreen }
import ./views/overlaps_screen { OverlapsScreen }
import ./state/undo_keys
import ./views/banner { Banner }
import ./views/correct_dialog { CorrectDialog }
import ./views/top_bar { TopBar }
import ./views/transcripts_screen { TranscriptsScreen }

// The built site works from any folder.
const config = site.Config { base: "./" }

view Page() {
  <div class="desk" on.keydown={undo_keys.press(event)}>
    <TopBar/>
    <Banner/>
    <main>
      <tabs.Panel id="screens" class="screen">
        match place.screen {
          :transcripts => <TranscriptsScreen/>
          :themes => <ThemesScreen/>
          :overlaps => <OverlapsScreen/>
          :participants => <ParticipantsScreen/>
        }
      </tabs.Panel>
    </main>
    <CorrectDialog/>
    <dialog.ConfirmDialog/>
    <toasts.ToastList/>
    <tooltips.Tooltips/>
  </div>
}
