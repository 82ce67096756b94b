// Decides what each time in a transcript is. One that's speech stays in its turn. A stamp is
// dropped, and so is the time of a heading, such as "Ana 6:30", which starts a turn.
import ./labels { Labeled, Line }
import ./punctuation { stops_mid_sentence }
import ./times

// A time by itself is a stamp or speech.

// Whether the text has the form of a stamp: a time or a range, and nothing more. "6:30." and
// "6:30)" end something that was said.
pub fn is_stamp(text: Str) -> Bool {
  not times.read(text).is_empty()
    and (text[0] is '[' | '(' or text[text.size - 1] is '0'..='9' | ':')
}

// A line in that form is still speech if it has times of day, and they carry on a sentence, are the
// whole answer, or are a range that the turn goes on after.
pub fn is_stamp_line(previous: Str, line: Str, next: Str) -> Bool {
  if not is_stamp(line) { return false }
  written = times.read(line)
  ends_turn = next.is_empty() or labels.read(next) is not none
  fits_turn = if ends_turn { previous.ends_with(":") } else { written.size > 1 }
  not (written.all(times.is_time_of_day) and (stops_mid_sentence(previous) or fits_turn))
}

// The first place in the text where another turn could start, given any time that it opens with.
// That's never inside the time, since the stop in "00:05.250" ends no sentence. Nor is it at the
// first byte of the label after a stamp, since the two belong together.
pub fn earliest_new_turn(text: Str) -> Int {
  time = text[..times.leading_size(text)]
  if not is_stamp(time) { return time.size }
  label_start = time.size + " ".size
  label_start + 1
}

// A time after some words is a heading's or speech. That's asked twice: whether the words name a
// speaker, and then, once the speakers are known, whether the line has to stay whole.

// What looks like a label at the start of each line, but for a timed line that's plainly speech.
// "until 6:30" is, if it carries on a turn whose own label had no such time. So is "Really?
// [12:03]", unless that turn had a heading.
pub fn labels_apart_from_speech(lines: [Text]) -> List<Text> {
  var found = List<Text>(), was_clause = true, was_heading = true
  for index, line in lines {
    label = labels.read(line)?.label else continue
    is_clause = reads_as_clause(line, label)
    is_heading = labels.read_explicit(line) is none
    if is_clause and not was_clause and carries_on(lines[index - 1], line) { continue }
    if is_heading and not was_heading and labels.is_guess(label) { continue }
    found.push(label)
    if labels.reads_like_name(label) { (was_clause, was_heading) = (is_clause, is_heading) }
  }

  found
}

// Whether a time of day comes straight after the label, as in "until 6:30" and "Ana 6:30: Yes."
fn reads_as_clause(line: Str, label: Str) -> Bool {
  rest = line.strip_prefix("{label} ") else return false
  times.is_time_of_day(rest.cut(' ').0.trim_suffix(":"))
}

fn carries_on(previous: Str, line: Str) -> Bool {
  previous.ends_with(":") or (stops_mid_sentence(previous) and labels.starts_small(line))
}

// A speaker's label with a time, which may yet be speech. `turn` counts the labels with no time
// that came before it.
data Doubtful { line: Text, label: Text, turn: Int, begins_sentence: Bool }

// The lines such as "Usually 6:30", which start a turn but lose no word to its label. There are
// none once any line shows that this transcript's labels do have times.
pub fn lines_to_keep_whole(lines: [Line]) -> Set<Text> {
  var untimed = Set<Text>()
  for line in lines {
    if line.labeled is some(found) and not is_timed(line.text, found) { untimed.add(found.label) }
  }

  var doubtful = List<Doubtful>(), turn = 0
  for index, line in lines {
    found = line.labeled else continue
    if not is_timed(line.text, found) {
      turn += 1
      continue
    }

    is_heading = has_heading_form(line.text, found)
    may_be_speech =
      is_heading or (reads_as_clause(line.text, found.label) and not untimed.has(found.label))
    words = if is_heading { words_under(lines[index + 1..]) } else { found.words }
    opens_transcript = turn == 0 and not words.is_empty()
    begins_sentence = not (words.is_empty() or labels.starts_small(words))
    latest = Doubtful { line: line.text, label: found.label, turn, begins_sentence }
    if not may_be_speech or opens_transcript or doubtful.any(it => are_headings(it, latest)) {
      return Set()
    }

    doubtful.push(latest)
  }

  Set.of(doubtful.filter(it => it.turn > 0).map(it => it.line))
}

// Whether the line has a time anywhere before its words.
fn is_timed(line: Str, found: Labeled) -> Bool { times.appear_in(line.trim_suffix(found.words)) }

// A heading has a line to itself, and nothing marks where its label ends.
fn has_heading_form(line: Str, found: Labeled) -> Bool {
  found.words.is_empty() and labels.read_explicit(line) is none and not line.ends_with(":")
}

fn words_under(later: [Line]) -> Text {
  next = later.first_where(line => not line.text.is_empty()) else return ""
  if next.labeled is none { next.text } else { "" }
}

// Real headings follow one another, repeat a name, and begin sentences. Speech may do one of those.
fn are_headings(a: Doubtful, b: Doubtful) -> Bool {
  signs = [a.turn == b.turn, a.label == b.label, a.begins_sentence and b.begins_sentence]
  signs.count(it => it) > 1
}
