// Finds the speaker's label at the start of a line, in the forms that people and transcription
// tools write.
import unicode
import ./brackets
import ./times

// The speaker of whatever comes before the first label, such as a title.
pub const no_speaker = "Unlabeled"

const max_name_words = 5
const decorations = ascii_set(" -*_>[")
const sentence_marks = ascii_set("?!;")
const guess_endings = ascii_set("? *_")

pub const of_interviewers: List<Text> = [
  "interviewer", "int", "i", "q", "question", "moderator", "facilitator", "researcher", "me",
]

// Unlike "I" or "question", these mean an interviewer wherever they are in a label.
const interviewer_titles: List<Text> = ["interviewer", "moderator", "facilitator", "researcher"]

// In "Ana (softly, 0:03): Yes.", `label` is "Ana", and `whole_label` is "Ana (softly)". One that
// `is_certain` counts even if its speaker has no other turn.
pub data Labeled { label: Text, whole_label: Text, words: Text, is_certain: Bool = false }

// A line, which is `labeled` if it starts with a speaker's label.
pub data Line { text: Text, labeled: Labeled? }

pub fn has_interviewer_title(label: Str) -> Bool {
  unicode
    .split_where(label, c => not unicode.is_letter(c))
    .any(word => interviewer_titles.has(word.lower_ascii()))
}

pub fn reads_like_name(label: Str) -> Bool {
  words = label.words().list()
  if words.size > max_name_words or label.has('"') { return false }
  words.size == 1 or not ends_in_small_word(label)
}

pub fn ends_in_small_word(label: Str) -> Bool {
  name = without_asides(label)
  starts_small(name.cut_last(' ').1 else name)
}

// "Sam (Laughs)", "[Sam]" and "- Sam" all give "Sam".
pub fn undecorated(label: Str) -> Str {
  rest = without_decorations(label)
  without_decorations(rest[..brackets.find_note(rest) else rest.size])
}

pub fn without_decorations(label: Str) -> Str {
  unicode.trim_where(label[label.skip(0, decorations)..], c => c is ' ' | '*' | '_' | ']')
}

// "Sam?" and "Sam? (Laughs)" are a transcriber's guess at who spoke.
pub fn is_guess(label: Str) -> Bool {
  [label, undecorated(label)].any(it => it.ends_with("?") or it.ends_with("？"))
}

pub fn starts_small(text: Str) -> Bool {
  not unicode.split_prefix_where(text, unicode.is_lower).0.is_empty()
}

// The line may only look labeled, as "The thing is: it rained" does. That's for the caller to
// judge, since it takes the whole transcript to tell.
pub fn read(line: Str) -> Labeled? {
  read_explicit(line) else read_heading(times.drop_leading(line))
}

// Reads a label whose end is marked, which doesn't need a line to itself.
pub fn read_explicit(text: Str) -> Labeled? {
  plain = times.drop_leading(text)
  if read_voice_tag(plain) is some(tagged) { return tagged }
  found = try read_before_colon(plain)
  is_certain = found.label.words().list().size <= 2 and has_interviewer_title(found.label)
  Labeled { ..found, is_certain }
}

// Reads "<v Ana>Hello</v>", from a file of captions.
fn read_voice_tag(line: Str) -> Labeled? {
  if not starts_with_voice_tag(line) { return none }
  (tag, rest) = line.cut('>')
  found = as_label(try tag.cut(' ').1, (try rest).replace("</v>", ""))
  if found.label.is_empty() { none } else { Labeled { ..found, is_certain: true } }
}

pub fn starts_with_voice_tag(text: Str) -> Bool {
  text.starts_with("<v ") or text.starts_with("<v.")
}

// Reads "Ana: Hello", "**Ana:** Hello" and "Ana (12:03): Hello".
fn read_before_colon(line: Str) -> Labeled? {
  if line.cut_text("：") is (label, some(words)) and labeled(label, words) is some(found) {
    return found
  }

  colon = try find_label_colon(line)
  (label, words) = (line[..colon], line[colon + 1..])
  labeled(times.drop_trailing(label.replace("**", "")), words.strip_prefix("**") else words)
}

// Reads "Ana  12:03", whose words follow on the next line.
fn read_heading(line: Str) -> Labeled? {
  label = times.drop_trailing(line)
  if label.size == line.size or line.bytes.last() is some('.' | ',') { return none }
  labeled(label, "")
}

fn labeled(label: Str, words: Str) -> Labeled? {
  found = as_label(label, words)
  name = found.label
  if name.is_empty() or is_long_clause(name) or name.bytes.count(byte => byte == '"') % 2 == 1 {
    return none
  }

  if has_sentence_mark(name) or name.has(':') { return none }
  if name.has('[') != name.has(']') or name.has('(') != name.has(')') { return none }
  if brackets.any_left_open(label) { return none }
  found
}

// A mark in brackets doesn't count, and nor does the one that ends a guess.
fn has_sentence_mark(label: Str) -> Bool {
  plain = brackets.with_plain_notes(label)
  end = brackets.find_note(plain) else plain.size
  [plain[..end], plain[end..]].any(
    part => part.trim_end_chars(guess_endings).find_in(sentence_marks) is not none
  )
}

// A name with a job title can be as long as a clause, but most of its words have capitals.
fn is_long_clause(text: Str) -> Bool {
  words = text.words().list()
  capitalized = words.count(word => word != unicode.lower(word))
  small = words.count(word => word == unicode.lower(word) and word != unicode.upper(word))
  words.size > max_name_words and capitalized <= small
}

// "12 Sam" and "Sam (laughing)" are both Sam, and not new speakers who might count as participants.
fn as_label(written: Str, words: Str) -> Labeled {
  label = unicode.trim(written)
  (first, rest) = label.cut(' ')
  name = if is_line_number(first) { rest else label } else { label }
  Labeled {
    label: without_asides(name),
    whole_label: times.drop_from_notes(name),
    words: unicode.trim(words),
  }
}

fn without_asides(label: Str) -> Str {
  for at in 1..label.size {
    if label[at - 1] == ' ' and is_aside(label[at..]) { return label[..at - 1] }
  }

  label
}

// "(interviewer)" isn't one, since it may be there to tell two Sams apart.
pub fn is_aside(note: Str) -> Bool {
  note.bytes is ['(' | '[', 'a'..='z', .., ')' | ']'] and not has_interviewer_title(note)
}

// Reads "Sam - Hello", "Sam; Hello" and "I1:20 pounds?". Prose looks like that too, so it only
// counts for a speaker who's already known, and never for one letter, as in "I - I don't know".
pub fn read_mistyped(line: Str) -> Labeled? {
  if (read_past_brackets(line) else read_dashed(line)) is some(found) { return found }
  if is_line_number(line.cut(':').0) { none } else { read_before(":", line) }
}

// Reads "Sam (10:32 AM): Hello" and "[10:32]Sam: Hello".
pub fn read_past_brackets(line: Str) -> Labeled? {
  colon = try find_label_colon(line)
  head = line[..colon]
  start = if head[0] is '[' | '(' { (try brackets.find_closing(head)) + 1 } else { 0 }
  (rest, name) = (head[start..], undecorated(head[start..]))
  is_whole = name == rest or rest.ends_with(")") or rest.ends_with("]")
  if is_whole and head.has(':') and not brackets.any_left_open(head) {
    Labeled { ..try labeled(name, line[colon + 1..]), whole_label: as_label(rest, "").whole_label }
  } else {
    none
  }
}

pub fn read_dashed(line: Str) -> Labeled? {
  [" - ", " – ", " — ", "; "]
    .filter_map(mark => read_before(mark, line))
    .first_where(found => not is_guess(found.label))
}

fn read_before(mark: Str, line: Str) -> Labeled? {
  (label, words) = line.cut_text(mark)
  if label.size > 1 { labeled(label, try words) } else { none }
}

// The first colon that isn't part of a time, a web address or a smile.
fn find_label_colon(line: Str) -> Int? {
  for at in 1..line.size {
    if line[at] != ':' { continue }
    next = line.bytes.get(at + 1) else return at
    if next is not '/' | ')' and not (line[at - 1].is_digit() and next.is_digit()) { return at }
  }

  none
}

pub fn is_line_number(word: Str) -> Bool {
  (word.strip_suffix(".") else word).parse_digits(10) is not none
}
