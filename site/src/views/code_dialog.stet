// Makes a code, or changes its name, its parent or its color.
import widgets/dialog
import ../rules/codebook { CodeId, Color }
import ../rules/study { Study }
import ../state/desk

// `id` is none for a new code.
pub view CodeDialog(id: CodeId?, on.close) {
  live saved = if id is some(known) { desk.codebook.codes.get(known) } else { none }
  var name: Text = @saved?.name else ""
  var parent: CodeId? = @saved?.parent
  var color = @saved?.color else desk.codebook.rarest_color()
  live error = desk.codebook.name_error(@name, renamed: id)
  live parents = desk.codebook.outline()
    .filter(other => not (id is some(own) and desk.codebook.is_within(other, own)))

  // Otherwise Save would take back what another tab has changed meanwhile.
  task follow_other_tabs {
    restart on @saved

    if @saved is some(code) {
      (@name, @parent, @color) = (code.name, code.parent, code.color)
    }
  }

  fn save_in(edit changed: Study) {
    code = id else changed.add_code(@name)
    changed.rename_code(code, @name)
    changed.recolor_code(code, @color)
    if changed.codebook.codes[code].parent != @parent { changed.move_code(code, @parent) }
  }

  fn save() {
    desk.change((edit changed) => save_in(edit changed)) catch _ { return }
    on.close()
  }

  title = if id is none { "New code" } else { "Edit code" }

  <dialog.Dialog aria-label={title} on.close={on.close()}>
    <h2>{title}</h2>
    <form on.submit={save()}>
      <label>"Name" <input value={edit @name} autofocus/></label>
      if @error == :taken { <p class="alert warning">"Another code has that name."</p> }
      <label>
        "Inside"
        <CodeSelect chosen={edit @parent} among={@parents} blank="Nothing: it’s a main theme"/>
      </label>
      if @parent is none { <ColorField color={edit @color}/> }
      <footer>
        <button type="button" on.click={on.close()}>"Cancel"</button>
        <button class="primary" disabled={@error is not none}>"Save"</button>
      </footer>
    </form>
  </dialog.Dialog>
}

pub view CodeSelect(edit chosen: CodeId?, among: [CodeId], blank: Str) {
  <select
    value={@chosen.map(id => Int(id))}
    on.change={@chosen = value.map(number => CodeId(number))}
  >
    <option value="">{blank}</option>
    for id in among {
      <option value={Int(id)}>{desk.codebook.path(id)}</option>
    }
  </select>
}

view ColorField(edit color: Color) {
  <div class="row" role="group" aria-label="Color">
    for choice in Color.all {
      <button
        type="button"
        class="plain swatch"
        style.--hue={choice.hue}
        aria-label={choice.name}
        aria-pressed={choice == @color}
        on.click={@color = choice}
      ></button>
    }
  </div>
}
