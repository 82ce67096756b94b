// Transcribers put a short remark in the middle of someone else's turn, as in "[Sam: Really?]".
import ./brackets
import ./labels { Labeled }
import ./speakers { Speakers }
import ./stretch { Stretch }

const list_and_smile_marks = ascii_set("0123456789iv:;-")

// Gives each remark a stretch of its own, and what follows it back to whoever was speaking.
pub fn set_apart(stretches: [Stretch], speakers: Speakers) -> List<Stretch> {
  var divided = List<Stretch>(), open = List<Bracket>()
  for it in stretches { add_stretch(edit divided, edit open, it, speakers) }
  divided
}

// A bracket that hasn't closed yet. If it began a remark, `interrupted` goes on speaking after it.
data Bracket { closing: u8, interrupted: Text?, has_outlasted_label: Bool = false }

// One that has outlasted a label may have been left open by mistake, so a later "a)", "ii)" or ":)"
// doesn't close it.
fn Bracket.closes_at(self, text: Str, at: Int) -> Bool {
  if text[at] != @closing { return false }
  if not @has_outlasted_label or @closing == ']' { return true }
  word = text[..at].cut_last(' ').1 else text[..at]
  word.size > 1 and word.skip(0, list_and_smile_marks) < word.size
}

// A remark can have brackets and labels of its own, so those that are `open` outlast a stretch.
fn add_stretch(
  edit stretches: List<Stretch>,
  edit open: List<Bracket>,
  stretch: Stretch,
  speakers: Speakers,
) {
  for edit bracket in open { bracket.has_outlasted_label = true }
  var rest = copy stretch, at = 0
  while rest.text.bytes.get(at) is some(byte) {
    var next: Stretch? = none
    if brackets.closing_for(byte) is some(closing) {
      next = read_remark(rest.text[at..], speakers)
      open.push(Bracket { closing, interrupted: if next is none { none } else { rest.speaker } })
    } else if open.find_last_where(bracket => bracket.closes_at(rest.text, at)) is some(index) {
      if open.remove(index).interrupted is some(speaker) {
        next = Stretch { speaker, gap: " ", text: rest.text[at + 1..] }
      }
    }

    if next is some(found) {
      stretches.push(Stretch { ..rest, text: rest.text[..at] })
      (rest, at) = (found, 0)
    } else {
      at += 1
    }
  }

  stretches.push(rest)
}

// Reads the label in the bracket that `text` starts with. The words are all the rest of the text.
fn read_remark(text: Str, speakers: Speakers) -> Stretch? {
  end = brackets.find_closing(text) else text.size
  remark = try (speakers.read_label(text[1..end]) else read_interviewer(text[..end]))
  if remark.words.is_empty() {
    none
  } else {
    Stretch {
      speaker: remark.label,
      whole_label: remark.whole_label,
      gap: " ",
      text: remark.words + text[end..],
    }
  }
}

// "[Int: Really?]" is an interviewer's remark, even if their turns have another label.
fn read_interviewer(text: Str) -> Labeled? {
  found = try labels.read(try text.strip_prefix("["))
  if labels.of_interviewers.has(found.label.trim_suffix("?").lower_ascii()) { found } else { none }
}
