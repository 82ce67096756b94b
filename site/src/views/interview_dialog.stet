// Changes an interview's title and speakers, or deletes it.
import widgets/dialog
import ../rules/interview { Interview, InterviewId }
import ../rules/names { Rename }
import ../rules/renaming { Decisions }
import ../state/desk
import ./roles_field { RolesField }

pub view InterviewDialog(id: InterviewId, saved: Interview, on.close) {
  var draft = saved
  var question: Rename? = none
  var decisions = Decisions {}

  // Otherwise Save would take back what another tab has changed meanwhile.
  task follow_other_tabs {
    restart on saved

    @draft = saved
    @question = none
  }

  fn submit() {
    @decisions = Decisions {}
    ask_or_save()
  }

  fn answer(asked: Rename, is_everywhere: Bool) {
    if is_everywhere { @decisions.everywhere.push(asked) } else { @decisions.only_here.push(asked) }
    ask_or_save()
  }

  fn ask_or_save() {
    // If the tab has missed a replacement of labels, the draft's roles are nobody's.
    desk.catch_up()
    if desk.current.interviews.get(id)?.roles.keys() != @draft.roles.keys() { return }
    @question = renaming.next_question(desk.current, id, @draft.roles, @decisions)
    if @question is not none { return }
    title = @draft.title.trim()
    desk.change((edit study) => renaming.save(edit study, id, title, @draft.roles, @decisions))
    on.close()
  }

  action delete() {
    skip if running

    detail = "Its passages and their memos go with it. Your codes stay."
    if await dialog.confirm(
      "Delete “{saved.title}”?",
      detail: detail,
      accept: "Delete",
      is_destructive: true,
    ) {
      desk.change((edit study) => study.remove_interview(id))
    }
  }

  <dialog.AlertDialog class="roomy" aria-label="Edit interview" on.close={on.close()}>
    <h2>"Edit interview"</h2>
    <form on.submit={submit()}>
      <label>"Title" <input value={edit @draft.title}/></label>
      <RolesField id={id} draft={@draft} on.change={@draft.roles[value.speaker] = value.role}/>
      if @draft.problem() is some(problem) { <p class="alert warning">{problem}</p> }
      <footer>
        <button type="button" class="ghost danger aside" on.click={delete()}>
          "Delete interview"
        </button>
        <button type="button" on.click={on.close()}>"Cancel"</button>
        <button class="primary" disabled={@draft.problem() is not none}>"Save"</button>
      </footer>
    </form>
  </dialog.AlertDialog>
  if @question is some(asked) {
    <RenameQuestion
      id={id}
      asked={asked}
      key={asked}
      on.answer={answer(asked, value)}
      on.close={@question = none}
    />
  }
}

// The answer is true for everywhere.
view RenameQuestion(id: InterviewId, asked: Rename, on.answer: Bool, on.close) {
  <dialog.AlertDialog
    class="roomy rename-question"
    aria-label="Rename {asked.from}"
    on.close={on.close()}
  >
    <h2>"Rename {asked.from} to {asked.to} everywhere?"</h2>
    <p>"{asked.from} is in:"</p>
    <ul>
      for other, it in desk.current.interviews {
        labels = it.roles.filter((_, role) => role == :participant(asked.from)).keys()
        if labels.is_empty() { continue }
        <li>
          {it.title}
          if other == id { " (this one)" }
          if labels.size > 1 { ", as {labels.join(" and ")}" }
        </li>
      }
    </ul>
    <p>
      "Titles and spoken words stay as they are. To change those too, use “Replace across the study”."
    </p>
    <footer>
      <button on.click={on.close()}>"Cancel"</button>
      <button on.click={on.answer(false)}>"Only here, as a different person"</button>
      <button class="primary" on.click={on.answer(true)}>"Rename everywhere"</button>
    </footer>
  </dialog.AlertDialog>
}
