import widgets/dialog
import widgets/toasts
import ../rules/codebook { CodeId }
import ../rules/evidence
import ../rules/study { Study }
import ../state/desk
import ../state/place
import ./code_dialog { CodeSelect }

pub view MergeDialog(source: CodeId, name: Str, on.close) {
  var chosen: CodeId? = none
  live others = desk.codebook.outline().filter(id => id != source)
  live target = @others.first_where(id => id == @chosen)

  fn merge() {
    into = @target else return
    toasts.show("Merged “{name}” into “{desk.codebook.codes[into].name}”.", kind: :success)
    desk.change((edit changed) => changed.merge_codes(source, into))
    place.show_code(into)
  }

  <dialog.Dialog aria-label="Merge" on.close={on.close()}>
    <h2>"Merge “{name}”"</h2>
    <p>"Its passages, its memos and any codes inside it all move to the code that you choose."</p>
    <form on.submit={merge()}>
      <label>
        "Merge into" <CodeSelect chosen={edit @chosen} among={@others} blank="Choose a code"/>
      </label>
      if @target is some(target) {
        <Outcome merged={after_merge(source, target)} target={target}/>
      }
      <footer>
        <button type="button" on.click={on.close()}>"Cancel"</button>
        <button class="primary" disabled={@target is none}>"Merge codes"</button>
      </footer>
    </form>
  </dialog.Dialog>
}

// The preview comes from really merging a copy, so it can't disagree with the result.
fn after_merge(source: CodeId, target: CodeId) -> Study {
  var trial = copy desk.current
  trial.merge_codes(source, target)
  trial
}

view Outcome(merged: Study, target: CodeId) {
  code = merged.codebook.codes[target]

  <p class="eyebrow">"“{code.name}” will then have"</p>
  <dl class="stats">
    <div><dt>"Own passages"</dt><dd>{merged.passages_with(target).size}</dd></div>
    <div><dt>"Own memos"</dt><dd>{code.memos.size}</dd></div>
    <div>
      <dt>"Participants"</dt>
      <dd>{evidence.participants(evidence.excerpts(merged), target).size}</dd>
    </div>
  </dl>
}
