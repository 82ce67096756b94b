// The codebook, with the number of participants who raised each theme.
import icons { Icon }
import extra/tree_view
import extra/tree_view/movable
import extra/viewers/trees
import ../rules/codebook { CodeId }
import ../rules/evidence
import ../state/desk
import ./code_chip { hue_of }
import ./code_dialog { CodeDialog }

pub view CodeTree(selected: CodeId?, on.select: CodeId) {
  var is_adding = false
  live outline = trees.from_records(
    desk.codebook.outline(),
    id => item_for(id),
    id => desk.codebook.codes[id].parent.map(parent => row_id(parent)),
  )
  live selected_row = selected.map(id => row_id(id))
  live tree = tree_view.tree(
    @outline,
    selected: @selected_row,
    selects_branches: true,
    on.select: on.select(code_id(value)),
  )

  <section class="sidebar" aria-label="Codebook">
    <header>
      <h2>"Codes"</h2>
      <button class="small" aria-label="New code" on.click={@is_adding = true}>
        <Icon name={icons.plus}/>"New"
      </button>
    </header>
    if desk.codebook.codes.is_empty() {
      <p>"Your tree of codes will grow here."</p>
    } else {
      <movable.Movable
        class="code-tree"
        tree={@tree}
        label="Codes"
        into_leaves
        on.move={move(value)}
      >
        view text(row) { <CodeLabel id={code_id(row.id)}/> }
      </movable.Movable>
      <p>"Numbers count participants, each once. Drag a code onto another to put it inside."</p>
    }
  </section>
  if @is_adding { <CodeDialog id={none} on.close={@is_adding = false}/> }
}

view CodeLabel(id: CodeId) {
  live count = evidence.participants(desk.excerpts, id).size

  code = desk.codebook.codes.get(id) else return

  <span class="code-label" class.top={code.parent is none} style.--hue={hue_of(id)}>
    <span class="name">{code.name}</span>
    <span class="share" style.--share="{@count * 100 / max(desk.participants.size, 1)}%"></span>
    <span class="count">{@count}</span>
  </span>
}

fn item_for(id: CodeId) -> trees.Item {
  trees.Item { id: row_id(id), label: desk.codebook.codes[id].name, starts_open: true }
}

fn move(made: movable.Move) {
  (parent, before) = (made.parent.map(row => code_id(row)), made.before.map(row => code_id(row)))
  desk.change((edit study) => study.move_code(code_id(made.id), parent, before: before))
}

fn row_id(id: CodeId) -> Text { "{Int(id)}" }

fn code_id(row: Str) -> CodeId { CodeId(row.to_int() else panic("a row's id is a number")) }
