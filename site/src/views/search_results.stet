import text_search
import ../rules/search
import ../state/desk
import ../state/editing

const most_shown = 100

pub view SearchResults(phrase: Str) {
  live found = search.sentences_with(desk.current, phrase)
  live people = Set.of(@found.map(hit => hit.participant)).size

  <p class="muted" role="status">
    "{@found.size.with_noun("sentence", "sentences")} from {@people.with_noun("participant", "participants")}."
    if @found.size > most_shown { " These are the first {most_shown}." }
  </p>
  <ul class="hits">
    for hit in @found[..min(most_shown, @found.size)] {
      <li>
        <button class="plain" on.click={editing.show_in_transcript(hit.passage)}>
          <small>{hit.participant}</small>
          <Highlighted text={hit.text} phrase={phrase}/>
        </button>
      </li>
    }
  </ul>
}

view Highlighted(text: Str, phrase: Str) {
  <span>
    if text_search.find_all(text, phrase).first() is some(it) {
      {text[..it.start]} <mark>{text[it.start..it.end]}</mark> {text[it.end..]}
    } else {
      {text}
    }
  </span>
}
