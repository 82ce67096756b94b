// The passage that's being coded.
import ../rules/codebook { CodeId }
import ../rules/passage { Passage }
import ../rules/study { Coding, Study }
import ./desk
import ./memos
import ./place

var chosen: Passage? = none

pub live open: Passage? = if @chosen?.interview == place.interview_id { @chosen } else { none }
pub live coding: Coding = if @chosen is some(it) { desk.current.coding_of(it) } else { Coding {} }

pub fn begin(passage: Passage) {
  memos.save()
  @chosen = passage
}

pub fn show_in_transcript(passage: Passage) {
  begin(passage)
  place.show_interview(passage.interview)
}

pub fn finish() {
  memos.save()
  @chosen = none
}

pub fn toggle(code: CodeId) {
  passage = @chosen else return
  desk.change((edit study) => study.set_code(passage, code, not study.has_code(passage, code)))
}

pub fn add_new_code(path: Str) {
  passage = @chosen else return
  desk.change((edit study) => {
    if study.find_or_add_code(path) is some(code) { study.set_code(passage, code, true) }
  })
}

pub fn remove() {
  passage = @chosen.take() else return
  memos.save()
  desk.change((edit study) => study.set_coding(passage, Coding {}))
}

pub fn give_to(speaker: Str) {
  passage = @chosen.take() else return
  memos.save()
  desk.change((edit study) => study.give_words(passage, speaker))
}
