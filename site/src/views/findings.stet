// What the screens that have a table of counts share.
import extra/panes { Pane, Panes }
import ../rules/codebook { CodeId }
import ../state/desk
import ../state/place
import ./code_chip { hue_of }
import ./themes_screen { NothingCoded }

const layout = [
  Pane { label: "Table", least: 320 },
  Pane { label: "Quotes", size: 380, least: 260, most: 720 },
]

// A table, and beside it the words behind its numbers.
pub view Findings(details: view(), children: view()) {
  if desk.excerpts.all(excerpt => excerpt.themes.is_empty()) {
    <NothingCoded/>
  } else {
    <Panes panes={layout} class="side-by-side">
      view pane(index) {
        if index == 0 {
          <div class="scroller"><article class="sheet-of-paper findings">children()</article></div>
        } else {
          <aside id="details" class="sidebar details">details()</aside>
        }
      }
    </Panes>
  }
}

// On a phone the details are below the table.
pub fn reveal_details() {
  Window.scroll("details", 0, 0)
  Window.scroll_into_view("details")
}

pub view ThemeCell(id: CodeId, is_indented: Bool = true) {
  code = desk.codebook.codes.get(id) else return
  depth = if is_indented { desk.codebook.lineage(id).size - 1 } else { 0 }

  <button
    class="plain theme-cell"
    class.top={code.parent is none}
    style.margin-inline-start="{depth}rem"
    on.click={place.show_code(id)}
  >
    <span class="dot" style.--hue={hue_of(id)}></span>
    <span class="theme-name">{code.name}</span>
  </button>
}

pub view SquareHeader(label: Str, is_upright: Bool, ...th) {
  <th scope="col" class="square-header" class.upright={is_upright} ...><span>{label}</span></th>
}

// A count, whose color is stronger the nearer it is to `most`.
pub view HeatCell(count: Int, most: Int, hue: Int, is_chosen: Bool, ...button) {
  if count == 0 {
    <span class="nothing">"·"</span>
  } else {
    <button
      class="plain heat"
      style.--hue={hue}
      style.--heat="{count * 100 / max(most, 1)}%"
      aria-pressed={is_chosen}
      ...
    >
      {count}
    </button>
  }
}
