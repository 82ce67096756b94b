// Which themes occur together: a row and a column for each.
import fields
import extra/data_table { Column }
import ../rules/codebook { CodeId }
import ../rules/overlap { Closeness, Pair }
import ../state/desk
import ../state/pairs
import ./code_chip { hue_of }
import ./findings { Findings, HeatCell, SquareHeader, ThemeCell }
import ./pair_details { PairDetails }

// A square belongs to two themes, so it takes the page's own color and not one of theirs.
const square_hue = 40

data Row { id: CodeId, theme: Text }
pub Row is fields.Fields

pub view OverlapsScreen() {
  <Findings>
    view details() { <PairDetails/> }
    <header>
      <hgroup>
        <h2>"What comes up together"</h2>
        <p>"Each square counts the answers in which two themes meet. Click one to read them."</p>
      </hgroup>
    </header>
    <div class="row">
      <div class="segmented" role="group" aria-label="Where themes meet">
        for choice in Closeness.all {
          <button aria-pressed={choice == pairs.closeness} on.click={pairs.set_closeness(choice)}>
            {choice.label}
          </button>
        }
      </div>
      <label>
        <input
          type="checkbox"
          role="switch"
          checked={pairs.is_main_only}
          on.change={pairs.set_main_only(checked)}
        />
        "Main themes only"
      </label>
    </div>
    <PairsTable/>
  </Findings>
}

view PairsTable() {
  live rows = pairs.themes.map(id => Row { id, theme: desk.codebook.codes[id].name })
  live columns = columns_for(@rows)
  live table = data_table.table(@rows, row => "{Int(row.id)}", @columns, is_paged: false)

  <data_table.Table
    table={@table}
    label="Themes that occur together"
    cards={false}
    class="matrix pin-first"
  >
    view header(index, column) {
      if theme_in(column.field) is some(id) {
        <SquareHeader
          label={column.label}
          is_upright={@rows.size > 6}
          class="colored"
          style.--hue={hue_of(id)}
        />
      } else {
        <data_table.Header table={@table} index={index} column={column}/>
      }
    }
    view cell(row, field) {
      if field == "theme" { <ThemeCell id={row.id}/> }
      if theme_in(field) is some(id) {
        <Square pair={Pair(row.id, id)} label="{row.theme} with {desk.codebook.codes[id].name}"/>
      }
    }
  </data_table.Table>
}

fn columns_for(rows: [Row]) -> List<Column> {
  var columns: List<Column> = [data_table.column("theme", "Theme", sortable: false)]
  for row in rows {
    columns.push(
      data_table.column("{Int(row.id)}", row.theme, cell_class: "square", has_data: false)
    )
  }

  columns
}

fn theme_in(field: Str) -> CodeId? {
  id = CodeId(try field.to_int())
  if desk.codebook.codes.has(id) { id } else { none }
}

view Square(pair: Pair, label: Str) {
  count = pairs.strengths.get(pair)?.answers else 0

  if pair.is_nested(desk.codebook) {
    <span class="nested" role="img" aria-label="Same theme"></span>
  } else {
    <HeatCell
      count={count}
      most={pairs.most_answers}
      hue={square_hue}
      is_chosen={pair == pairs.chosen}
      aria-label="{label}: {count}"
      on.click={
        pairs.choose(pair)
        findings.reveal_details()
      }
    />
  }
}
