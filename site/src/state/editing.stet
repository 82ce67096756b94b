// The passage that's being coded.
import ../rules/bookmark { Bookmark }
import ../rules/codebook { CodeId }
import ../rules/coding { Coding }
import ../rules/passage { Passage }
import ../rules/study { Study }
import ./desk
import ./memos
import ./place

var bookmark: Bookmark? = none

live chosen = @bookmark?.passage_in(desk.current)

pub live open: Passage? = if @chosen?.interview == place.interview_id { @chosen } else { none }
pub live coding: Coding = if @chosen is some(it) { desk.current.coding_of(it) } else { Coding {} }

pub fn begin(passage: Passage) {
  memos.save()
  @bookmark = Bookmark(passage, desk.current)
}

pub fn show_in_transcript(passage: Passage) {
  begin(passage)
  place.show_interview(passage.interview)
}

pub fn finish() {
  memos.save()
  @bookmark = none
}

pub fn toggle(code: CodeId) {
  held = @bookmark else return
  change_at(
    held,
    (edit study, passage) => study.set_code(passage, code, not study.has_code(passage, code)),
  )
}

pub fn add_new_code(path: Str) {
  held = @bookmark else return
  change_at(held, (edit study, passage) => {
    if study.find_or_add_code(path) is some(code) { study.set_code(passage, code, true) }
  })
}

pub fn remove() {
  held = @bookmark.take() else return
  change_at(held, (edit study, passage) => study.set_coding(passage, Coding {}))
}

pub fn give_to(speaker: Str) {
  held = @bookmark.take() else return
  change_at(held, (edit study, passage) => study.give_words(passage, speaker))
}

// A memo that's still being typed is the earlier step, so that undoing this one leaves it.
fn change_at(held: Bookmark, make_change: fn(edit Study, Passage)) {
  memos.save()
  desk.change_at(held, make_change)
}
