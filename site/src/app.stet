import widgets/dialog
import widgets/tabs
import widgets/toasts
import widgets/tooltips
import ./state/place
import ./views/top_bar { TopBar }
import ./views/transcripts_screen { TranscriptsScreen }

view Page() {
  <div class="desk">
    <TopBar/>
    <main>
      <tabs.Panel id="screens" class="screen">
        match place.screen {
          :transcripts => <TranscriptsScreen/>
        }
      </tabs.Panel>
    </main>
    <dialog.ConfirmDialog/>
    <toasts.ToastList/>
    <tooltips.Tooltips/>
  </div>
}
