import site
import widgets/dialog
import widgets/shortcuts
import widgets/tabs
import widgets/toasts
import widgets/tooltips
import ./state/place
import ./views/themes_screen { ThemesScreen }
import ./views/participants_screen { ParticipantsScreen }
import ./views/overlaps_screen { OverlapsScreen }
import ./state/desk
import ./views/banner { Banner }
import ./views/correct_dialog { CorrectDialog }
import ./views/top_bar { TopBar }
import ./views/transcripts_screen { TranscriptsScreen }

// The built site works from any folder.
const config = site.Config { base: "./" }

type Step = undo | redo

const commands = [
  shortcuts.Command { id: Step.undo, label: "Undo", keys: "mod+z" },
  shortcuts.Command { id: Step.redo, label: "Redo", keys: "mod+shift+z" },
]

view Page() {
  var listener = shortcuts.Listener()

  fn press(key: KeyEvent) {
    match @listener.press(key, commands) {
      some(:undo) => desk.step_back()
      some(:redo) => desk.step_forward()
      none => {}
    }
  }

  <div class="desk" on.keydown={press(event)}>
    <TopBar/>
    <Banner/>
    <main>
      <tabs.Panel id="screens" class="screen">
        match place.screen {
          :transcripts => <TranscriptsScreen/>
          :themes => <ThemesScreen/>
          :overlaps => <OverlapsScreen/>
          :participants => <ParticipantsScreen/>
        }
      </tabs.Panel>
    </main>
    <CorrectDialog/>
    <dialog.ConfirmDialog/>
    <toasts.ToastList/>
    <tooltips.Tooltips/>
  </div>
}
