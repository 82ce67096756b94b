// Finds a code by typing, or makes a new one.
import icons { Icon }
import text_search
import widgets/combobox
import ../rules/codebook { CodeId, Codebook, Route }
import ../state/desk
import ../state/undo_keys
import ./code_chip { hue_of }

type Choice = existing(CodeId) | new(Text)

pub view CodePicker(checked: [CodeId], on.toggle: CodeId, on.create: Text) {
  var typed = "", was_typed_in = false
  live choices = choices_for(desk.codebook, @typed)

  fn pick(choice: Choice) {
    match choice {
      :existing(id) => on.toggle(id)
      :new(_) => on.create(@typed)
    }

    (@typed, @was_typed_in) = ("", false)

    // A click on the list doesn't move the focus, and in the memo Ctrl+Z would erase the memo.
    Window.focus("code-picker")
  }

  <div class="code-picker">
    <combobox.Combobox
      id="code-picker"
      aria-label="Find or make a code"
      placeholder="Find or make a code"
      autofocus
      mode={:always_open}
      text={@typed}
      options={@choices}
      checked={checked.map(id => Choice.existing(id))}
      on.input={(@typed, @was_typed_in) = (value, true)}
      on.keydown={if @typed.is_empty() { undo_keys.press_in_empty_field(event, @was_typed_in) }}
      on.pick={pick(value)}
    >
      view row(choice) {
        match choice {
          :existing(id) => <CodeRow id={id} is_in_tree={@typed.is_blank()}/>
          :new(path) => { <Icon name={icons.plus}/> <span>"New code “{path}”"</span> }
        }
      }
    </combobox.Combobox>
    <small>"Type “Theme > Code” to make one inside another."</small>
  </div>
}

view CodeRow(id: CodeId, is_in_tree: Bool) {
  code = desk.codebook.codes.get(id) else return
  depth = if is_in_tree { desk.codebook.lineage(id).size - 1 } else { 0 }

  <span class="dot" style.--hue={hue_of(id)} style.margin-inline-start="{depth}rem"></span>
  <span>
    if is_in_tree { {code.name} } else { {desk.codebook.path(id)} }
  </span>
}

// Enter picks the first choice, so that's the code with exactly this name, if there is one.
fn choices_for(codebook: Codebook, typed: Str) -> List<Choice> {
  if typed.is_blank() { return codebook.outline().map(id => Choice.existing(id)) }
  route = codebook.route(typed)
  exact: CodeId? = if route.missing.is_empty() { route.known } else { none }
  var choices = codebook.outline()
    .filter(id => id == exact or text_search.contains(codebook.codes[id].name, typed.trim()))
    .sorted_by(id => id != exact)
    .map(id => Choice.existing(id))
  if not route.missing.is_empty() { choices.push(:new(full_path(codebook, route))) }
  choices
}

// The whole path that a new code will have, which isn't always what was typed.
fn full_path(codebook: Codebook, route: Route) -> Text {
  above: List<CodeId> = if route.known is some(id) { codebook.lineage(id).reversed() } else { [] }
  (above.map(id => codebook.codes[id].name) + route.missing).join(" > ")
}
