// Divides a pasted transcript into turns. A label that's missed would give the interviewer's words
// to a participant, so a doubtful line starts a turn of its own.
import json { Json }
import unicode
import ./reading/brackets
import ./reading/captions { is_cue_time }
import ./reading/labels { Labeled, Line }
import ./reading/punctuation
import ./reading/speakers { Speakers }
import ./reading/time_rules

// The speaker of whatever comes before the first label, such as a title.
pub const no_speaker = "Unlabeled"

const list_and_smile_marks = ascii_set("0123456789iv:;-")

// A word processor's soft returns and page breaks are among these.
const line_breaks: List<Text> = ["\r\n", "\r", "\u{b}", "\u{c}", "\u{85}", "\u{2028}", "\u{2029}"]

// A whole transcript may be on one line, so a label is only looked for this far ahead.
const max_label_bytes = 300

// What one speaker said before another spoke. `speaker` is their label in the transcript.
pub data Turn { speaker: Text, text: Text }
pub Turn is Json

// The words from one label to the next. `gap` joins them to the turn before, if it's the same
// speaker's. `whole_label` is none unless it surely began with a label.
data Stretch { speaker: Text, whole_label: Text? = none, gap: Text, text: Text }

pub fn parse(pasted: Str) -> List<Turn> {
  lines = spoken_lines(pasted)
  speakers = Speakers(time_rules.labels_apart_from_speech(lines))
  var stretches = divide(lines, speakers), turns = List<Turn>()
  parted = speakers.with_namesakes_parted(stretches.filter_map(it => it.whole_label))
  if parted != speakers { stretches = divide(lines, parted) }
  for stretch in stretches { add_words(edit turns, stretch) }
  turns
}

fn divide(lines: [Text], speakers: Speakers) -> List<Stretch> {
  var stretches = List<Stretch>(), open = List<Bracket>()
  for stretch in divide_at_labels(lines, speakers) {
    add_stretch(edit stretches, edit open, stretch, speakers)
  }

  stretches
}

fn divide_at_labels(lines: [Text], speakers: Speakers) -> List<Stretch> {
  var stretches: List<Stretch> = [Stretch { speaker: no_speaker, gap: " ", text: "" }], gap = " "
  parts = lines
    .flat_map(whole => split_before_labels(whole, speakers))
    .map(text => Line { text, labeled: speakers.read_label(text) })
  kept_whole = time_rules.lines_to_keep_whole(parts)
  for part in parts {
    line = part.text
    var words = copy line
    so_far = stretches[stretches.size - 1].text
    is_first_line = stretches.size > 1 and so_far.is_empty()
    if part.labeled is some(found) and not (is_first_line and is_address(line, found)) {
      // What may well be speech is too doubtful to join two namesakes.
      is_doubtful = kept_whole.has(line)
        or ((line == found.whole_label or is_address(line, found))
          and punctuation.stops_mid_sentence(so_far))
      whole_label: Text? = if is_doubtful { none } else { found.whole_label }
      stretches.push(Stretch { speaker: found.label, whole_label, gap, text: "" })
      if not kept_whole.has(line) { words = found.words }
    }

    if words.is_empty() {
      gap = "\n"
      continue
    }

    edit last = stretches[stretches.size - 1]
    if last.text.is_empty() { last.gap = gap } else { last.text.add(gap) }
    last.text.add(words)
    gap = " "
  }

  stretches
}

// As a turn's first words, "Ana - why?" is said to Ana, and isn't her label mistyped.
fn is_address(line: Str, found: Labeled) -> Bool {
  not found.words.is_empty() and labels.read_dashed(line)?.words == found.words
}

// A bracket that hasn't closed yet. If it began a remark, `interrupted` goes on speaking after it.
data Bracket { closing: u8, interrupted: Text?, has_outlasted_label: Bool = false }

// One that has outlasted a label may have been left open by mistake, so a later "a)", "ii)" or ":)"
// doesn't close it.
fn Bracket.closes_at(self, text: Str, at: Int) -> Bool {
  if text[at] != @closing { return false }
  if not @has_outlasted_label or @closing == ']' { return true }
  word = text[..at].cut_last(' ').1 else text[..at]
  word.size > 1 and word.skip(0, list_and_smile_marks) < word.size
}

// Transcribers put a short remark in the middle of someone else's turn, as in "[Sam: Really?]". It
// can have brackets and labels of its own, so those that are `open` outlast a stretch.
fn add_stretch(
  edit stretches: List<Stretch>,
  edit open: List<Bracket>,
  stretch: Stretch,
  speakers: Speakers,
) {
  for edit bracket in open { bracket.has_outlasted_label = true }
  var rest = copy stretch, at = 0
  while rest.text.bytes.get(at) is some(byte) {
    var next: Stretch? = none
    if brackets.closing_for(byte) is some(closing) {
      next = read_remark(rest.text[at..], speakers)
      open.push(Bracket { closing, interrupted: if next is none { none } else { rest.speaker } })
    } else if open.find_last_where(bracket => bracket.closes_at(rest.text, at)) is some(index) {
      if open.remove(index).interrupted is some(speaker) {
        next = Stretch { speaker, gap: " ", text: rest.text[at + 1..] }
      }
    }

    if next is some(found) {
      stretches.push(Stretch { ..rest, text: rest.text[..at] })
      (rest, at) = (found, 0)
    } else {
      at += 1
    }
  }

  stretches.push(rest)
}

// Reads the label in the bracket that `text` starts with. The words are all the rest of the text.
fn read_remark(text: Str, speakers: Speakers) -> Stretch? {
  end = brackets.find_closing(text) else text.size
  remark = try (speakers.read_label(text[1..end]) else read_interviewer(text[..end]))
  if remark.words.is_empty() {
    none
  } else {
    Stretch {
      speaker: remark.label,
      whole_label: remark.whole_label,
      gap: " ",
      text: remark.words + text[end..],
    }
  }
}

// "[Int: Really?]" is an interviewer's remark, even if their turns have another label.
fn read_interviewer(text: Str) -> Labeled? {
  found = try labels.read(try text.strip_prefix("["))
  if labels.of_interviewers.has(found.label.trim_suffix("?").lower_ascii()) { found } else { none }
}

fn add_words(edit turns: List<Turn>, stretch: Stretch) {
  (speaker, words) = (captions.as_spoken(stretch.speaker), captions.as_spoken(stretch.text.trim()))
  if words.is_empty() { return }
  if turns.last()?.speaker == speaker {
    turns[turns.size - 1].text.add("{stretch.gap}{words}")
  } else {
    turns.push(Turn { speaker, text: words })
  }
}

// The lines, with single spaces, and without the numbers, times and markup that a file of captions
// has.
fn spoken_lines(pasted: Str) -> List<Text> {
  var plain = pasted.replace("\u{a0}", " ")
  for mark in line_breaks { plain = plain.replace(mark, "\n") }
  lines = plain.lines().map(line => unicode.trim(line).words().list().join(" "))
  if not captions.are_captions(lines) { return without_stamps(lines) }
  captions.without_markup(without_stamps(captions.without_comments(lines)))
}

fn without_stamps(lines: [Text]) -> List<Text> {
  var spoken = List<Text>()
  for index, line in lines {
    if is_spoken(lines.get(index - 1) else "", line, lines.get(index + 1) else "") {
      spoken.push(line)
    }
  }

  spoken
}

fn is_spoken(previous: Str, line: Str, next: Str) -> Bool {
  if is_cue_time(line) or line == "WEBVTT" { return false }
  if is_cue_time(next) and not line.has(' ') {
    return not (line.is_empty() or previous.is_empty() or labels.is_line_number(line))
  }

  not time_rules.is_stamp_line(previous, line, next)
}

// Text that's copied from a PDF can lose its line breaks, so a speaker's label also counts just
// after the end of a sentence.
fn split_before_labels(line: Str, speakers: Speakers) -> List<Text> {
  var parts = List<Text>(), start = 0, earliest = time_rules.earliest_new_turn(line)
  for at in 1..line.size {
    if at < earliest { continue }
    if not (line.is_boundary(at) and starts_turn(line[..at], line[at..], speakers)) { continue }

    // A time stamp or a line number can end as a sentence does, but nobody said it.
    part = line[start..at].trim()
    if not (time_rules.is_stamp(part) or (start == 0 and labels.is_line_number(part))) {
      parts.push(part)
    }

    (start, earliest) = (at, at + time_rules.earliest_new_turn(line[at..]))
  }

  parts.push(line[start..])
  parts
}

fn starts_turn(before: Str, after: Str, speakers: Speakers) -> Bool {
  if not (punctuation.ends_sentence(before) or labels.starts_with_voice_tag(after)) { return false }
  if punctuation.is_still_ending(before, after) or after.starts_with(" ") { return false }
  start = after.first_bytes(max_label_bytes)
  found = labels.read_explicit(start) else labels.read_past_brackets(start) else return false
  known = speakers.find(found) else return false

  // One letter may well be an initial, or an item of a list.
  found.is_certain or known.size > 1 or (found.label == known and not before.ends_with("."))
}
