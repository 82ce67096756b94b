// Changes an interview's title and speakers, or deletes it.
import widgets/dialog
import ../rules/interview { Interview, InterviewId }
import ../state/desk
import ./roles_field { RolesField }

pub view InterviewDialog(id: InterviewId, saved: Interview, on.close) {
  var draft = saved

  // Otherwise Save would take back what another tab has changed meanwhile.
  task follow_other_tabs {
    restart on saved

    @draft = saved
  }

  fn save() {
    desk.change((edit study) => study.describe_interview(id, @draft.title.trim(), @draft.roles))
    on.close()
  }

  action delete() {
    skip if running

    detail = "Its passages and their memos go with it. Your codes stay."
    if await dialog.confirm(
      "Delete “{saved.title}”?",
      detail: detail,
      accept: "Delete",
      is_destructive: true,
    ) {
      desk.change((edit study) => study.remove_interview(id))
    }
  }

  <dialog.AlertDialog class="roomy" aria-label="Edit interview" on.close={on.close()}>
    <h2>"Edit interview"</h2>
    <form on.submit={save()}>
      <label>"Title" <input value={edit @draft.title}/></label>
      <RolesField id={id} draft={@draft} on.change={@draft.roles[value.speaker] = value.role}/>
      if @draft.problem() is some(problem) { <p class="alert warning">{problem}</p> }
      <footer>
        <button type="button" class="ghost danger aside" on.click={delete()}>
          "Delete interview"
        </button>
        <button type="button" on.click={on.close()}>"Cancel"</button>
        <button class="primary" disabled={@draft.problem() is not none}>"Save"</button>
      </footer>
    </form>
  </dialog.AlertDialog>
}
