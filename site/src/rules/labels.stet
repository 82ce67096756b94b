// Finds the speaker's label at the start of a line, in the forms that people and transcription
// tools write.
import unicode

const max_label_words = 5
const time_characters = ascii_set("0123456789:.,")
const sentence_marks = ascii_set("?!\";")

pub const of_interviewers: List<Text> = [
  "interviewer", "int", "i", "q", "question", "moderator", "facilitator", "researcher", "me",
]

pub data Labeled { label: Text, words: Text }

// The line may only look labeled, as "The thing is: it rained" does. That's for the caller to
// judge, since it takes the whole transcript to tell.
pub fn read(line: Str) -> Labeled? {
  read_explicit(line) else read_heading(without_leading_time(line))
}

// Reads a label whose end is marked, which doesn't need a line to itself.
pub fn read_explicit(text: Str) -> Labeled? {
  plain = without_leading_time(text)
  read_voice_tag(plain) else read_before_colon(plain)
}

// Reads "<v Ana>Hello</v>", from a file of captions.
fn read_voice_tag(line: Str) -> Labeled? {
  (label, rest) = (try line.strip_prefix("<v ")).cut('>')
  labeled(label, (try rest).replace("</v>", ""))
}

// Reads "Ana: Hello", "**Ana:** Hello" and "Ana (12:03): Hello".
fn read_before_colon(line: Str) -> Labeled? {
  if line.cut_text("：") is (label, some(words)) and labeled(label, words) is some(found) {
    return found
  }

  colon = try find_label_colon(line)
  (label, words) = (line[..colon], line[colon + 1..])
  labeled(without_trailing_time(label.replace("**", "")), words.strip_prefix("**") else words)
}

// Reads "Ana  12:03", whose words follow on the next line.
fn read_heading(line: Str) -> Labeled? {
  label = without_trailing_time(line)
  if label.size == line.size or line.bytes.last() is some('.' | ',') { return none }
  labeled(label, "")
}

fn labeled(label: Str, words: Str) -> Labeled? {
  name = bare_name(unicode.trim(label))
  if name.is_empty() or name.words().list().size > max_label_words { return none }
  if name.find_in(sentence_marks) is not none or name.has(':') { return none }
  if name.has('[') != name.has(']') or name.has('(') != name.has(')') { return none }
  if leaves_bracket_open(label) { return none }
  Labeled { label: name, words: unicode.trim(words) }
}

// The colon in "and [sighs] so [Sam: Really?]" is the remark's, and not the line's.
fn leaves_bracket_open(text: Str) -> Bool {
  for at, byte in text.bytes {
    if byte is '[' | '(' and find_closing(text[at..]) is none { return true }
  }

  false
}

pub fn closing_for(opening: u8) -> u8 {
  if opening == '[' { ']' } else { ')' }
}

// Where the bracket that `text` starts with is closed.
pub fn find_closing(text: Str) -> Int? {
  var depth = 0
  for at, byte in text.bytes {
    if byte == text[0] { depth += 1 }
    if byte == closing_for(text[0]) { depth -= 1 }
    if depth == 0 { return at }
  }

  none
}

// "12 Sam" and "Sam (laughing)" are both Sam, and not new speakers who might count as participants.
fn bare_name(label: Str) -> Str {
  (first, rest) = label.cut(' ')
  name = if is_line_number(first) { rest else label } else { label }
  for opening in [" (", " ["] {
    (before, aside) = name.cut_text(opening)
    is_closed = name.ends_with(")") or name.ends_with("]")
    if is_closed and aside?.bytes.first() is some('a'..='z') { return before }
  }

  name
}

// Reads "Sam - Hello", "Sam; Hello" and "I1:20 pounds?". Prose looks like that too, so it only
// counts for a speaker who's already known, and never for one letter, as in "I - I don't know".
pub fn read_mistyped(line: Str) -> Labeled? {
  for mark in [" - ", " – ", " — ", "; ", ":"] {
    (label, some(words)) = line.cut_text(mark) else continue
    if mark == ":" and is_line_number(label) { continue }
    if label.size > 1 and labeled(label, words) is some(found) { return found }
  }

  none
}

// The first colon that isn't part of a time or a web address.
fn find_label_colon(line: Str) -> Int? {
  for at in 1..line.size {
    if line[at] != ':' { continue }
    next = line.bytes.get(at + 1) else return at
    if next != '/' and not (line[at - 1].is_digit() and next.is_digit()) { return at }
  }

  none
}

pub fn is_line_number(word: Str) -> Bool {
  (word.strip_suffix(".") else word).parse_digits(10) is not none
}

// Whether a word is a time stamp, such as 12:03, (12:03) or [00:12:03.5].
pub fn is_time(word: Str) -> Bool {
  opened = word.strip_prefix("[") else word.strip_prefix("(") else word
  bare = opened.strip_suffix("]") else opened.strip_suffix(")") else opened
  bare.size >= 4 and bare.has(':') and bare.skip(0, time_characters) == bare.size
}

// Whether the line is a time and nothing more. "6:30." and "6:30)" end something that was said.
pub fn is_stamp(line: Str) -> Bool {
  is_time(line) and (line[0] is '[' | '(' or line[line.size - 1] is '0'..='9' | ':')
}

// Whether a word is a time as someone would say it, which has no brackets or seconds.
pub fn is_time_of_day(word: Str) -> Bool { is_time(word) and word.size <= 5 and word[0].is_digit() }

// Whether the label is followed by such a time. "Ana 6:30" is, and so is "until 6:30".
pub fn has_time_of_day(line: Str, label: Str) -> Bool {
  rest = line.strip_prefix("{label} ") else return false
  word = rest.cut(' ').0
  is_time_of_day(word.strip_suffix(":") else word)
}

fn without_leading_time(line: Str) -> Str {
  (first, rest) = line.cut(' ')
  if is_time(first) { (rest else "").trim() } else { line }
}

fn without_trailing_time(line: Str) -> Text {
  (start, last) = line.trim().cut_last(' ')
  if is_time(last else "") { start.trim() } else { line }
}
