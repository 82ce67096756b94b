// The passage that's being coded.
import ../rules/codebook { CodeId }
import ../rules/passage { Passage }
import ../rules/study { Coding, Study }
import ./desk
import ./place

var chosen: Passage? = none

// A memo is saved at each pause in the typing, and not at each key, which would flood Undo.
var unsaved_memo: Text? = none

pub live open: Passage? = if @chosen?.interview == place.interview_id { @chosen } else { none }
pub live coding: Coding = if @chosen is some(it) { desk.current.coding_of(it) } else { Coding {} }
pub live memo: Text = @unsaved_memo else @coding.memo

pub fn begin(passage: Passage) {
  save_memo()
  @chosen = passage
}

pub fn show_in_transcript(passage: Passage) {
  begin(passage)
  place.show_interview(passage.interview)
}

pub fn finish() {
  save_memo()
  @chosen = none
}

pub fn toggle(code: CodeId) {
  passage = @chosen else return
  desk.change((edit study) => study.set_code(passage, code, not study.has_code(passage, code)))
}

pub fn add_new_code(path: Str) {
  passage = @chosen else return
  desk.change((edit study) => {
    if study.find_or_add_code(path) is some(code) { study.set_code(passage, code, true) }
  })
}

pub fn remove() {
  passage = @chosen.take() else return
  @unsaved_memo = none
  desk.change((edit study) => study.set_coding(passage, Coding {}))
}

pub fn type_memo(text: Str) { @unsaved_memo = text }

pub fn save_memo() {
  passage = @chosen else return
  typed = @unsaved_memo.take() else return

  // Another tab may have removed the interview meanwhile.
  if not desk.current.interviews.has(passage.interview) { return }
  desk.change((edit study) => study.set_memo(passage, typed))
}

task save_at_pause {
  restart on @unsaved_memo

  await sleep(700ms)
  save_memo()
}

task save_on_leaving {
  loop {
    await Window.wait_for(["pagehide"])
    save_memo()
  }
}
