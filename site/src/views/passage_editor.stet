// The box that opens under a passage, for its codes and its memo.
import icons { Icon }
import widgets/floating
import ../rules/bookmark { Bookmark }
import ../rules/evidence
import ../rules/interview { Interview }
import ../rules/passage { Passage }
import ../state/editing
import ../state/selection
import ./correct_dialog { CorrectButton }
import ./export_items
import ./give_menu { GiveMenu }
import ./memo_field { MemoField }
import ./code_chip { CodeChip }
import ./code_picker { CodePicker }
import ../state/desk

pub view PassageEditor(within: Interview, open: Passage) {
  task bring_into_view {
    await next_draw()
    selection.scroll_to_open_passage()
  }

  // The press goes on to the page, so it can also begin the next selection.
  task close_at_press_outside {
    await Window.wait_for_press_outside("#passage-editor")
    editing.finish()
  }

  <floating.Panel
    id="passage-editor"
    anchor={:element("#open-line")}
    placement={floating.Placement { side: :right, align: :center, gap: 10 }}
    popup_class="passage-editor"
    on.placed={Window.focus("code-picker")}
  >
    <section
      class="stack"
      role="group"
      aria-label="Code this passage"
      on.keydown.escape={editing.finish()}
    >
      <Credit within={within} open={open}/>
      <CorrectButton within={within} open={open}/>
      <GiveMenu within={within} open={open}/>
      <AppliedCodes/>
      <CodePicker
        checked={editing.coding.codes.keys()}
        on.toggle={editing.toggle(value)}
        on.create={editing.add_new_code(value)}
      />
      <MemoField
        aria-label="Memo on this passage"
        placeholder="Write a memo on this passage"
        subject={:passage(Bookmark(open, desk.current))}
        saved={editing.coding.memo}
      />
      <Buttons within={within} open={open}/>
    </section>
  </floating.Panel>
}

// Says whose evidence the passage is, and what it leaves out.
view Credit(within: Interview, open: Passage) {
  counted = evidence.excerpts_of(within, open, Set())
  names = Set.of(counted.map(excerpt => excerpt.participant)).keys()

  <p class="credit" class.warning={names.is_empty()}>
    if names.is_empty() {
      "No participant said this, so it won’t be counted or quoted."
    } else {
      "Counts for " <strong>{names.join(" and ")}</strong> "."
      if counted.size <= open.end.turn - open.start.turn { " The words in italics are left out." }
    }
  </p>
}

view AppliedCodes() {
  <div class="row applied">
    if editing.coding.codes.is_empty() { <small class="muted">"No code yet."</small> }
    for id in editing.coding.codes {
      code = desk.codebook.codes.get(id) else continue
      <button class="plain" aria-label="Take off {code.name}" on.click={editing.toggle(id)}>
        <CodeChip id={id}><Icon name={icons.x}/></CodeChip>
      </button>
    }
  </div>
}

view Buttons(within: Interview, open: Passage) {
  live quotes = evidence.quotes(evidence.excerpts_of(within, open, Set()))

  fn copy_quote() {
    lines = @quotes.map(quote => "“{quote.text}” — {quote.participant}")
    export_items.copy_text(lines.join("\n"))
  }

  <footer>
    <button class="ghost small" disabled={editing.coding.is_empty()} on.click={editing.remove()}>
      <Icon name={icons.eraser}/>"Remove"
    </button>
    <button class="ghost small" disabled={@quotes.is_empty()} on.click={copy_quote()}>
      <Icon name={icons.clipboard}/>"Copy quote"
    </button>
    <button class="primary small end" on.click={editing.finish()}>"Done"</button>
  </footer>
}
