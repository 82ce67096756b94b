// One theme: who raised it, and what they said.
import icons { Icon }
import widgets/dialog
import widgets/menus
import ../rules/codebook { CodeId }
import ../rules/evidence
import ../state/desk
import ./code_chip { hue_of }
import ./code_dialog { CodeDialog }
import ./memo_field { CodeMemos }
import ./merge_dialog { MergeDialog }
import ./split_dialog { SplitDialog }
import ./export_items { ExportItems }
import ./quote_card { QuotesByParticipant }

type Job = editing | merging | splitting

// It's outside the sheet, so that it stays as it is from theme to theme.
var with_context = false

pub view ThemeSheet(id: CodeId) {
  live quotes = evidence.quotes_for(desk.excerpts, id)

  code = desk.codebook.codes.get(id) else return

  <div class="scroller" style.--hue={hue_of(id)}>
    <article class="sheet-of-paper theme">
      <header>
        <hgroup>
          <p class="eyebrow">
            if code.parent is some(parent) { {desk.codebook.path(parent)} } else { "Main theme" }
          </p>
          <h2>{code.name}</h2>
        </hgroup>
        <Tools id={id} name={code.name}/>
      </header>
      <Reach id={id} quote_count={@quotes.size}/>
      <CodeMemos id={id} saved={code.memos}/>
      <div class="row quotes-heading">
        <h3 class="eyebrow">"Quotes"</h3>
        <label>
          <input type="checkbox" role="switch" checked={edit @with_context}/>
          "With context"
        </label>
      </div>
      if @quotes.is_empty() {
        <p class="muted">"No participant’s words have this code yet."</p>
      }
      <QuotesByParticipant quotes={@quotes} with_context={@with_context}/>
    </article>
  </div>
}

view Reach(id: CodeId, quote_count: Int) {
  raised_by = evidence.participants(desk.excerpts, id)

  <p class="reach">
    "Raised by "
    <strong>
      "{raised_by.size} of {desk.participants.size.with_noun("participant", "participants")}"
    </strong>
    ", in {quote_count.with_noun("quote", "quotes")}."
  </p>
  <ul class="roll" aria-hidden="true">
    for name in desk.participants { <li class.raised={raised_by.has(name)}>{name}</li> }
  </ul>
}

view Tools(id: CodeId, name: Str) {
  var job: Job? = none
  live has_passages = not desk.current.passages_with(id).is_empty()

  <div class="row tools">
    <button on.click={@job = :merging}><Icon name={icons.merge}/>"Merge"</button>
    if @has_passages {
      <button on.click={@job = :splitting}><Icon name={icons.split}/>"Split"</button>
    }
    <menus.Menu>
      view label() { <Icon name={icons.download}/> "Export" }
      <ExportItems themes={[id]} name={name} with_context={@with_context}/>
    </menus.Menu>
    <menus.Menu class="ghost icon" aria-label="More">
      view label() { <Icon name={icons.ellipsis}/> }
      <menus.MenuItem on.click={@job = :editing}>"Rename or move"</menus.MenuItem>
      <menus.MenuItem on.click={delete(id)}>"Delete code"</menus.MenuItem>
    </menus.Menu>
  </div>
  match @job {
    some(:editing) => <CodeDialog id={id} on.close={@job = none}/>
    some(:merging) => <MergeDialog source={id} name={name} on.close={@job = none}/>
    some(:splitting) => <SplitDialog source={id} name={name} on.close={@job = none}/>
    none => {}
  }
}

action delete(id: CodeId) {
  skip if running

  code = copy desk.codebook.codes[id]
  passages = desk.current.passages_with(id).size.with_noun("passage", "passages")
  detail =
    "It comes off {passages}, and its own memos are deleted. Any codes inside it move up a level."
  if await dialog.confirm(
    "Delete “{code.name}”?",
    detail: detail,
    accept: "Delete",
    is_destructive: true,
  ) and desk.codebook.codes.has(id) {
    desk.change((edit study) => study.remove_code(id))
  }
}
