// Divides a pasted transcript into turns. A label that's missed would give the interviewer's words
// to a participant, so a doubtful line starts a turn of its own.
//
// Each stage has a file in reading/:
//   1. cleaning takes out what nobody said.
//   2. speakers works out who speaks, from the labels that start lines.
//   3. run_ons breaks a line where it has a speaker's label in the middle.
//   4. stretch gives the words after each label to its speaker.
//   5. remarks sets apart what someone else said in brackets.
// They ask labels what a label looks like, and time_rules whether a time was spoken.
import json { Json }
import ./reading/cleaning
import ./reading/remarks
import ./reading/run_ons
import ./reading/speakers { Speakers }
import ./reading/stretch { Stretch }
import ./reading/time_rules

// What one speaker said before another spoke. `speaker` is their label in the transcript.
pub data Turn { speaker: Text, text: Text }
pub Turn is Json

pub fn parse(pasted: Str) -> List<Turn> {
  as_turns(cleaning.with_spoken_lines(pasted, lines => find_stretches(lines)))
}

// Whether "Parent (mother)" is someone other than "Parent" depends on every label, and those in
// mid-line or in remarks are only found by dividing. So the first division is a draft, and is done
// again if its labels change who the speakers are.
fn find_stretches(lines: [Text]) -> List<Stretch> {
  speakers = Speakers(time_rules.labels_apart_from_speech(lines))
  draft = divide(lines, speakers)
  parted = speakers.with_namesakes_parted(draft.filter_map(it => it.whole_label))
  if parted == speakers { draft } else { divide(lines, parted) }
}

fn divide(lines: [Text], speakers: Speakers) -> List<Stretch> {
  broken = lines.flat_map(line => run_ons.split_before_labels(line, speakers))
  remarks.set_apart(stretch.divide_at_labels(broken, speakers), speakers)
}

// One speaker's neighboring stretches make one turn.
fn as_turns(stretches: [Stretch]) -> List<Turn> {
  var turns = List<Turn>()
  for it in stretches {
    words = it.text.trim()
    if words.is_empty() { continue }
    if turns.last()?.speaker == it.speaker {
      turns[turns.size - 1].text.add("{it.gap}{words}")
    } else {
      turns.push(Turn { speaker: it.speaker, text: words })
    }
  }

  turns
}
