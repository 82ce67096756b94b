// The study that's open, which is saved in the browser after every change.
import browser
import storage
import extra/undo
import ../rules/backup
import ../rules/bookmark { Bookmark }
import ../rules/evidence
import ../rules/passage { Passage }
import ../rules/study { Study }
import ../sample/sample
import ./leaving

const study_key = "study"

// It isn't a constant, since the prover can't follow the tree's walk through a constant's Map.
pub live sample_study = sample.night_shifts()

var history = undo.History<Study>.new(max_steps: 100)

// Another tab's work would be erased by going back to a version from before it.
live saved = storage.slot(
  study_key,
  @sample_study,
  from_text: backup.read,
  to_text: backup.write,
  area: :unsent,
  shows_notice: false,
  on.outside_change: @history.clear(),
)

live other_tabs = storage.watch(study_key, on.outside_change: catch_up())

// The text that the browser held when a save last failed.
var left_by_failure: Text? = none

// What another tab has saved since then, and this tab's own version, which is kept out of storage
// until the researcher chooses between them.
data TwoVersions { theirs: Text, mine: Study }

var two_versions: TwoVersions? = none

pub live rival_text: Text? = @two_versions?.theirs
pub live current = @two_versions?.mine else @saved.value
pub live codebook = @current.codebook
pub live excerpts = evidence.excerpts(@current)
pub live participants = @current.participants()

pub live is_sample = @current.interviews == @sample_study.interviews
pub live has_save_failed = @saved.has_failed
pub live is_unreadable = @saved.is_unreadable
pub live can_undo = @history.can_undo()
pub live can_redo = @history.can_redo()

// The saved texts that can't be read. If one hasn't yet been replaced, it's the last.
pub var unreadable_texts = find_unreadable()

task guard_unsaved_changes {
  run while @has_save_failed

  await leaving.ask_before_closing()
}

// Brings `current` up to date, since a tab that was frozen may have missed what another saved.
pub fn catch_up() {
  @saved.read_again()
  look_for_rival()
  @unreadable_texts = find_unreadable()
}

// Before the slot replaces such a text, it copies it to "study.unread", "study.unread.2" and so on.
fn find_unreadable() -> List<Text> {
  var keys = Storage.keys(:unsent).filter(key => key.starts_with("{study_key}.unread"))
  if @is_unreadable { keys.push(study_key) }
  keys.filter_map(key => Storage.get(:unsent, key))
}

// After a failed save, the slot stops following other tabs.
fn look_for_rival() {
  if not @has_save_failed { return }
  theirs = Storage.get(:unsent, study_key) else return
  if theirs != @left_by_failure or @two_versions is not none {
    @two_versions = TwoVersions { theirs, mine: @current }
  }
}

fn save(next: Study) {
  if edit @two_versions is some(it) {
    it.mine = next
    return
  }

  @saved.set(next)
  if @has_save_failed { @left_by_failure = Storage.get(:unsent, study_key) }
  @unreadable_texts = find_unreadable()
}

pub fn keep_own_version() {
  if @two_versions.take() is some(settled) { save(settled.mine) }
}

pub fn keep_rival_version() {
  look_for_rival()
  text = @rival_text else return

  // A newer version of the page may have saved what this one can't read.
  theirs = backup.read(text) else return window.location.reload()
  @two_versions = none
  @history.clear()
  save(theirs)
}

// Makes a change as one step of Undo. If it fails partway, the study stays as it was.
pub fn change<R: Owned, E>(make_change: fn(edit Study) -> R fails E) -> R fails E {
  catch_up()
  var next = copy @current
  outcome = make_change(edit next)
  if next != @current {
    @history.record(@current)
    save(next)
  }

  outcome
}

// Changes nothing if the words aren't where they were.
pub fn change_at(held: Bookmark, make_change: fn(edit Study, Passage)) {
  change((edit next) => if held.passage_in(next) is some(words) { make_change(edit next, words) })
}

pub fn step_back() {
  catch_up()
  var earlier = copy @current
  if @history.undo(edit earlier) { save(earlier) }
}

pub fn step_forward() {
  catch_up()
  var later = copy @current
  if @history.redo(edit later) { save(later) }
}
