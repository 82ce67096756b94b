import widgets/dialog
import widgets/tabs
import widgets/toasts
import widgets/tooltips
import ./state/place
import ./views/themes_screen { ThemesScreen }
import ./views/participants_screen { ParticipantsScreen }
import ./views/overlaps_screen { OverlapsScreen }
import ./views/top_bar { TopBar }
import ./views/transcripts_screen { TranscriptsScreen }

view Page() {
  <div class="desk">
    <TopBar/>
    <main>
      <tabs.Panel id="screens" class="screen">
        match place.screen {
          :transcripts => <TranscriptsScreen/>
          :themes => <ThemesScreen/>
          :overlaps => <OverlapsScreen/>
          :participants => <ParticipantsScreen/>
        }
      </tabs.Panel>
    </main>
    <dialog.ConfirmDialog/>
    <toasts.ToastList/>
    <tooltips.Tooltips/>
  </div>
}
