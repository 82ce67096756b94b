import extra/panes { Pane, Panes }
import ../state/place
import ./code_tree { CodeTree }
import ./interview_list { InterviewList }
import ./paste_dialog { PasteDialog }
import ./reader { Reader }

const layout = [
  Pane { label: "Interviews", size: 240, least: 180, most: 420, collapses: true },
  Pane { label: "Transcript", least: 320 },
  Pane { label: "Codes", size: 260, least: 200, most: 480, collapses: true },
]

pub view TranscriptsScreen() {
  <Panes panes={layout} class="side-by-side">
    view pane(index) {
      match index {
        0 => <InterviewList/>
        2 => <CodeTree selected={none} on.select={place.show_code(value)}/>
        else => if place.interview_id is some(id) { <Reader id={id} key={id}/> } else { <Welcome/> }
      }
    }
  </Panes>
  <PasteDialog/>
}

view Welcome() {
  <div class="empty">
    <h2>"Start with an interview"</h2>
    <p>
      "Paste what was said, then select passages and give them codes. It all stays in this browser."
    </p>
    <button class="primary" on.click={paste_dialog.open()}>"Paste a transcript"</button>
  </div>
}
