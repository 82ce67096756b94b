import extra/panes { Pane, Panes }
import ../state/place
import ./interview_list { InterviewList }
import ./reader { Reader }

const layout = [
  Pane { label: "Interviews", size: 240, least: 180, most: 420, collapses: true },
  Pane { label: "Transcript", least: 320 },
]

pub view TranscriptsScreen() {
  <Panes panes={layout} class="side-by-side">
    view pane(index) {
      match index {
        0 => <InterviewList/>
        else => if place.interview_id is some(id) { <Reader id={id} key={id}/> }
      }
    }
  </Panes>
}
