// A bracket after a name may be an aside, as in "Sam (laughs)", or may be all that tells "Parent
// (mother)" from "Parent (father)". It takes all of a transcript's labels to know which.
import ./brackets
import ./labels
import ../typed_name

// The different notes that follow each name, with "" for a name that comes without one.
pub type Namesakes { notes: Map<Text, Set<Text>> }

pub fn Namesakes.new(whole_labels: [Text]) -> Namesakes {
  var notes = Map<Text, Set<Text>>()
  for label in whole_labels {
    for end in name_ends(label) {
      notes.get_or_insert(name_key(label[..end]), Set()).add(notes_key(label[end..]))
    }
  }

  Namesakes { notes }
}

// Whether several speakers have this name. They don't if its labels only add to the shortest of
// them, as they all do to one with no bracket.
pub fn Namesakes.share(self, name: Str) -> Bool {
  found = (@notes.get(name_key(name)) else return false).keys()
  found.min_by(it => it.size) is some(shortest) and found.any(it => not it.starts_with(shortest))
}

// If the label's brackets tell speakers apart, it's the label without any later aside.
pub fn Namesakes.speaker(self, label: Str) -> Text? {
  ends = name_ends(label)
  end = ends.first_where(at => labels.is_aside(label[at..]) and not @share(label[..at]))
    else label.size
  if ends.any(at => at < end and @share(label[..at])) { label[..end].trim() } else { none }
}

// A name ends at any bracket, or with the label.
fn name_ends(label: Str) -> List<Int> {
  var ends = List<Int>()
  for at in 1..label.size {
    if label[at] is '(' | '[' { ends.push(at) }
  }

  ends.push(label.size)
  ends
}

fn name_key(name: Str) -> Text { typed_name.key(labels.without_decorations(name)) }

fn notes_key(notes: Str) -> Text {
  typed_name.key(brackets.with_plain_notes(notes).replace("[", "(").replace("]", ")"))
}
