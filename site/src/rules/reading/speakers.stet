// Knows who speaks in a transcript, and so can tell a label from words that only look like one.
import ../typed_name
import ./brackets
import ./labels { Labeled }
import ./namesakes { Namesakes }

// A label as it's compared, so that capitals and spacing don't matter.
type Spelling = Text

// A speaker goes by one label, but can be written in other ways, which needn't ever start a line.
// There's an entry for each way that counts. If two speakers could share one, the first has it.
pub type Speakers { by_spelling: Map<Spelling, Text> }

// `candidates` are what looks like a label at the start of each line. To be a speaker, one has to
// read like a name, or else come twice.
pub fn Speakers.new(candidates: [Text]) -> Speakers {
  // A blank line is nobody's label.
  claim not result.by_spelling.has("")

  var found = Speakers { by_spelling: Map() }
  for label in Set.of(candidates) {
    if labels.reads_like_name(label) or candidates.count(other => other == label) > 1 {
      found.accept(typed_name.key(label), label)
    }
  }

  found.accept_without_titles()
  found.accept_variants()
  found.by_spelling.swap_remove("")
  found
}

fn Speakers.accept(edit self, spelling: Spelling, speaker: Str) {
  _ = @by_spelling.get_or_insert(spelling, speaker)
}

// "Sam (interviewer)" is also just "Sam", unless someone else is.
fn Speakers.accept_without_titles(edit self) {
  for speaker in @by_spelling.values() {
    if labels.has_interviewer_title(speaker) {
      @accept(typed_name.key(labels.undecorated(speaker)), speaker)
    }
  }
}

// "Sam (Laughs)" is a label wherever "Sam (Laughs!)" would be. So is "Sam?" wherever "Sam" would
// be, but a guess is a speaker of its own.
fn Speakers.accept_variants(edit self) {
  for spelling, speaker in copy @by_spelling {
    @accept(brackets.with_plain_notes(spelling), speaker)
    if not labels.is_guess(speaker) { @accept("{spelling}?", "{speaker}?") }
  }
}

// "Parent (mother)" and "Parent (father)" take the place of "Parent". `whole_labels` are all of
// the transcript's, with their asides.
pub fn Speakers.with_namesakes_parted(self, whole_labels: [Text]) -> Speakers {
  distinct = Set.of(whole_labels).into_list()
  namesakes = Namesakes(distinct)
  var parted = Speakers { by_spelling: @by_spelling.filter((it, _) => not namesakes.share(it)) }
  var as_first_written = Map<Spelling, Text>()
  for label in distinct {
    speaker = namesakes.speaker(label) else continue
    parted.by_spelling[typed_name.key(label)] =
      as_first_written.get_or_insert(typed_name.key(speaker), speaker)
  }

  parted.accept_variants()
  parted
}

// The speaker that a label stands for, if it's anyone's.
pub fn Speakers.find(self, found: Labeled) -> Text? {
  ways = [found.label, found.whole_label].flat_map(it => [it, brackets.with_plain_notes(it)])
  for written in Set.of(ways) {
    if @by_spelling.get(typed_name.key(written)) is some(speaker) { return speaker }
  }

  if found.is_certain { found.label } else { none }
}

// Reads the label that starts the line, if it's a speaker's, and gives it as that speaker's own. It
// also counts if it's mistyped, or has the line to itself with no colon. But "Sam?" is a question.
pub fn Speakers.read_label(self, line: Str) -> Labeled? {
  alone: Labeled? = if labels.is_guess(line) {
    none
  } else {
    Labeled { label: line, whole_label: line, words: "" }
  }

  for reading in [labels.read(line), labels.read_mistyped(line), alone] {
    found = reading else continue
    if @find(found) is some(label) { return Labeled { ..found, label } }
  }

  none
}
