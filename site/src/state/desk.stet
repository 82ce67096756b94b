// The study that's open, which is saved in the browser after every change.
import storage
import extra/undo
import ../rules/bookmark { Bookmark }
import ../rules/evidence
import ../rules/passage { Passage }
import ../rules/study { Study }
import ../sample/sample
import ./leaving

// It isn't a constant, since the prover can't follow the tree's walk through a constant's Map.
pub live sample_study = sample.night_shifts()

var history = undo.History<Study>.new(max_steps: 100)

// Another tab's work would be erased by going back to a version from before it.
live saved = storage.slot(
  "study",
  @sample_study,
  from_text: Study.from_json,
  area: :unsent,
  shows_notice: false,
  on.outside_change: @history.clear(),
)

pub live current = @saved.value
pub live codebook = @current.codebook
pub live excerpts = evidence.excerpts(@current)
pub live participants = @current.participants()

pub live is_sample = @current.interviews == @sample_study.interviews
pub live has_save_failed = @saved.has_failed
pub live is_unreadable = @saved.is_unreadable
pub live can_undo = @history.can_undo()
pub live can_redo = @history.can_redo()

task guard_unsaved_changes {
  run while @has_save_failed

  await leaving.ask_before_closing()
}

// A tab that the browser had frozen may have missed what another saved.
pub fn newest() -> Study {
  @saved.read_again()
  @current
}

// Makes a change as one step of Undo. If it fails partway, the study stays as it was.
pub fn change<R: Owned, E>(make_change: fn(edit Study) -> R fails E) -> R fails E {
  var next = newest()
  outcome = make_change(edit next)
  if next != @current {
    @history.record(@current)
    @saved.set(next)
  }

  outcome
}

// Changes nothing if the words aren't where they were.
pub fn change_at(held: Bookmark, make_change: fn(edit Study, Passage)) {
  change((edit next) => if held.passage_in(next) is some(words) { make_change(edit next, words) })
}

pub fn step_back() {
  var earlier = newest()
  if @history.undo(edit earlier) { @saved.set(earlier) }
}

pub fn step_forward() {
  var later = newest()
  if @history.redo(edit later) { @saved.set(later) }
}
