// Who raised what: a row for each theme, and a column for each participant.
import fields
import icons { Icon }
import extra/data_table { Column }
import ../rules/codebook { CodeId }
import ../rules/evidence
import ../rules/report
import ../rules/tally { Tally }
import ../state/desk
import ./code_chip { CodeChip, hue_of }
import ./export_items { download }
import ./findings { Findings, HeatCell, SquareHeader, ThemeCell }
import ./quote_card { QuotesByParticipant }

data Row { id: CodeId, theme: Text, people: Int, quotes: Int }
pub Row is fields.Fields

data Cell { theme: CodeId, participant: Text }

var clicked: Cell? = none

live tallies = Map.of(desk.codebook.outline(), id => (id, Tally(desk.excerpts, id)))

live filled_cells = @tallies.keys()
  .flat_map(theme => @tallies[theme].by_participant.map((participant, _) => Cell {
    theme,
    participant,
  }))

live most = @filled_cells.map(cell => count_in(cell)).max() else 0

// Until a cell is clicked, the fullest one shows.
live chosen = @filled_cells.min_by(cell => (cell != @clicked, -count_in(cell)))

fn count_in(cell: Cell) -> Int {
  @tallies.get(cell.theme)?.quotes_from(cell.participant) else 0
}

pub view ParticipantsScreen() {
  <Findings>
    view details() {
      if @chosen is some(cell) { <CellQuotes cell={cell}/> }
    }
    <header>
      <hgroup>
        <h2>"Who raised what"</h2>
        <p>
          "Each square counts one person’s quotes. A theme includes the codes inside it, and counts each person once."
        </p>
      </hgroup>
      <button
        on.click={download("{desk.current.title} counts.csv", report.counts_csv(desk.current))}
      >
        <Icon name={icons.download}/>"Download CSV"
      </button>
    </header>
    <CountsTable/>
  </Findings>
}

view CountsTable() {
  live rows = @tallies.map((id, it) => Row {
    id,
    theme: desk.codebook.codes[id].name,
    people: it.participants,
    quotes: it.quotes,
  })

  live columns = columns_for(desk.participants)
  live table = data_table.table(@rows, row => "{Int(row.id)}", @columns, is_paged: false)

  <data_table.Table
    table={@table}
    label="Themes by participant"
    cards={false}
    class="matrix pin-first"
  >
    view header(index, column) {
      if column.has_data {
        <data_table.Header table={@table} index={index} column={column}/>
      } else {
        <SquareHeader label={column.label} is_upright={desk.participants.size > 7}/>
      }
    }
    view cell(row, field) {
      match field {
        "theme" => <ThemeCell id={row.id} is_indented={@table.sort is none}/>
        "people" => <strong>"{row.people} of {desk.participants.size}"</strong>
        "quotes" => "{row.quotes}"
        else => if desk.participants.get(field.to_int() else -1) is some(participant) {
          <Square cell={Cell { theme: row.id, participant }} theme_name={row.theme}/>
        }
      }
    }
  </data_table.Table>
}

// A participant's column is named by their position, since their name could be anything.
fn columns_for(names: [Text]) -> List<Column> {
  var columns: List<Column> = [
    data_table.column("theme", "Theme"), data_table.column("people", "People"),
    data_table.column("quotes", "Quotes"),
  ]
  for index, name in names {
    columns.push(data_table.column("{index}", name, cell_class: "square", has_data: false))
  }

  columns
}

view Square(cell: Cell, theme_name: Str) {
  count = count_in(cell)

  <HeatCell
    count={count}
    most={@most}
    hue={hue_of(cell.theme)}
    is_chosen={cell == @chosen}
    aria-label="{cell.participant} on {theme_name}: {count}"
    on.click={
      @clicked = cell
      findings.reveal_details()
    }
  />
}

view CellQuotes(cell: Cell) {
  quotes = evidence.quotes_for(desk.excerpts, cell.theme)

  <div class="row"><h2>"Quotes on"</h2><CodeChip id={cell.theme}/></div>
  <QuotesByParticipant quotes={quotes.filter(quote => quote.participant == cell.participant)}/>
}
