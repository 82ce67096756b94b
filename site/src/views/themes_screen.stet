import extra/panes { Pane, Panes }
import ../state/place
import ./code_tree { CodeTree }
import ./theme_sheet { ThemeSheet }

const layout = [
  Pane { label: "Codes", size: 290, least: 200, most: 520 },
  Pane { label: "Theme", least: 320 },
]

pub view ThemesScreen() {
  <Panes panes={layout} class="side-by-side">
    view pane(index) {
      match index {
        0 => <CodeTree selected={place.code_id} on.select={place.show_code(value)}/>
        else => if place.code_id is some(id) {
          <ThemeSheet id={id} key={id}/>
        } else {
          <NothingCoded/>
        }
      }
    }
  </Panes>
}

pub view NothingCoded() {
  <div class="empty">
    <h2>"Nothing is coded yet"</h2>
    <p>
      "Select a participant’s words in a transcript and give them a code, and they’ll show here."
    </p>
    <button on.click={place.show(:transcripts)}>"Go to the transcripts"</button>
  </div>
}
