import icons { Icon }
import ../rules/interview { Interview, InterviewId }
import ../rules/passage { Point }
import ../state/desk
import ../state/place
import ./paste_dialog
import ./search_results { SearchResults }
import ./code_chip { hue_of }

pub view InterviewList() {
  var phrase = ""

  <nav class="sidebar" aria-label="Interviews">
    <header>
      <h2>"Interviews"</h2>
      <button class="small" aria-label="Add a transcript" on.click={paste_dialog.open()}>
        <Icon name={icons.plus}/>"Add"
      </button>
    </header>
    <input
      type="search"
      aria-label="Search what participants said"
      placeholder="Search what they said"
      value={edit @phrase}
    />
    if @phrase.trim().size < 2 { <Interviews/> } else { <SearchResults phrase={@phrase.trim()}/> }
  </nav>
}

view Interviews() {
  <ul class="interviews">
    for id, it in desk.current.interviews {
      <li>
        <button
          class="plain"
          aria-label={it.title}
          aria-current={if id == place.interview_id { "true" }}
          on.click={place.show_interview(id)}
        >
          <strong>{it.title}</strong>
          <small>
            {desk.current.codings
              .count((coded, _) => coded.interview == id)
              .with_noun("passage", "passages")}
          </small>
          <Barcode id={id} whole={it}/>
        </button>
      </li>
    }
  </ul>
}

// The interview from start to end, colored where it's coded.
view Barcode(id: InterviewId, whole: Interview) {
  length = whole.turns.sum(turn => turn.text.size)

  <svg class="barcode" viewBox="0 0 {length} 1" preserveAspectRatio="none" aria-hidden="true">
    for coded, coding in desk.current.codings if coded.interview == id {
      (from, to) = (distance(whole, coded.start), distance(whole, coded.end))
      for code in coding.codes {
        <rect x={from} width={to - from} height="1" style.--hue={hue_of(code)}/>
      }
    }
  </svg>
}

fn distance(whole: Interview, point: Point) -> Int {
  whole.turns[..min(point.turn, whole.turns.size)].sum(turn => turn.text.size) + point.offset
}
