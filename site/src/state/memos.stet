// A memo is saved at each pause in the typing, and not at each key, which would flood Undo.
import ../rules/bookmark { Bookmark }
import ../rules/codebook { CodeId }
import ../rules/study { Study }
import ./desk

pub type Subject = passage(Bookmark) | code(id: CodeId, index: Int)

data Typing { subject: Subject, text: Text }

var unsaved: Typing? = none

pub fn unsaved_text(subject: Subject) -> Text? {
  if @unsaved?.subject == subject { @unsaved?.text } else { none }
}

pub fn write(subject: Subject, text: Str) {
  if @unsaved?.subject != subject { save() }
  @unsaved = Typing { subject, text }
}

pub fn save() {
  typed = @unsaved.take() else return
  desk.change((edit changed) => save_in(edit changed, typed))
}

// Another tab may have moved or removed what the memo is about.
fn save_in(edit changed: Study, typed: Typing) {
  match typed.subject {
    :passage(held) => if held.passage_in(changed) is some(it) { changed.set_memo(it, typed.text) }
    :code(id, index) => if changed.codebook.codes.has(id) {
      changed.write_memo(id, index, typed.text)
    }
  }
}

task save_at_pause {
  restart on @unsaved

  await sleep(700ms)
  save()
}

task save_on_leaving {
  loop {
    await Window.wait_for(["pagehide"])
    save()
  }
}
