// A phrase's matches, each with its place, the words around it and a tick.
import fields
import extra/data_table
import ../rules/replacing { Match, Place }
import ../rules/study { Study }

data Row { index: Int, place: Text, words: Text }
pub Row is fields.Fields

// `within` is the study in which the matches were found.
pub view MatchTable(within: Study, matches: [Match], edit unticked: Set<Match>) {
  live rows = List.filled_by(matches.size, index => Row {
    index,
    place: place_name(within, matches[index].place),
    words: matches[index].shown.join(""),
  })

  live columns = [
    data_table.column("place", "Place", sortable: false),
    data_table.column("words", "Words", sortable: false),
  ]
  live table = data_table.table(@rows, row => "{row.index}", @columns)

  <data_table.Table table={@table} label="Matches" cards={false} style.max-height="40dvh">
    view cell(row, field) {
      it = matches.get(row.index) else return
      if field == "place" {
        <label class="place">
          <input
            type="checkbox"
            aria-label="Match {row.index + 1}: {row.place}"
            aria-describedby="match-{row.index}"
            checked={not @unticked.has(it)}
            on.change={if checked { @unticked.swap_remove(it) } else { @unticked.add(it) }}
          />
          {row.place}
        </label>
      } else {
        <span class="around" id="match-{row.index}">
          for at, words in it.shown key at {
            if at % 2 == 1 { <mark>{words}</mark> } else { {words} }
          }
        </span>
      }
    }
  </data_table.Table>
  <data_table.Footer table={@table} label="Pages of matches"/>
}

fn place_name(within: Study, place: Place) -> Text {
  interviews = within.interviews
  codes = within.codebook.codes
  match place {
    :turn(id, turn) => {
      speaker = interviews[id].name_of(interviews[id].turns[turn].speaker)
      "{interviews[id].title}, turn {turn + 1} ({speaker})"
    }
    :field(:study_title) => "Study’s title"
    :field(:participant(_)) => "Participant, everywhere"
    :field(:title(_)) => "Interview’s title"
    :field(:label(id, _)) => "{interviews[id].title}, speaker’s label"
    :field(:passage_memo(it)) =>
      "{interviews[it.interview].title}, memo at turn {it.start.turn + 1}"
    :field(:code_name(_)) => "Code’s name"
    :field(:code_memo(id, _)) => "Memo on “{codes[id].name}”"
    :field(:memo_origin(id, _)) => "Merged code’s name, under a memo on “{codes[id].name}”"
  }
}
