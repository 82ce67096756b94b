// The ways that a time can be written. Whether one was spoken is for time_rules.stet to say.
import unicode
import ./brackets

const time_characters = ascii_set("0123456789:.,")
const range_marks: List<Text> = ["-->", "->", "-", "–", "—", "to", " "]

// Whether a word is a time in any form, such as 12:03, (12:03) or [00:12:03.5].
pub fn is_time(word: Str) -> Bool {
  opened = word.strip_prefix("[") else word.strip_prefix("(") else word
  bare = opened.strip_suffix("]") else opened.strip_suffix(")") else opened
  bare.size >= 4 and bare.has(':') and bare.skip(0, time_characters) == bare.size
}

// Whether a word is a time as someone would say it, which has no brackets or seconds.
pub fn is_time_of_day(word: Str) -> Bool { is_time(word) and word.size <= 5 and word[0].is_digit() }

// The one time that the text is, or the two of a range such as "[00:05 - 00:09]". Otherwise it's
// empty.
pub fn read(text: Str) -> List<Text> {
  if is_time(text) { return [text] }
  for mark in range_marks {
    (from, some(to)) = text.cut_text(mark) else continue
    if is_time(from.trim()) and is_time(to.trim()) { return [from.trim(), to.trim()] }
  }

  []
}

// Whether the text has digits around a colon anywhere, even inside a word.
pub fn appear_in(text: Str) -> Bool {
  for at in 0..text.size {
    if text.bytes[at..] is ['0'..='9', ':', '0'..='9', ..] { return true }
  }

  false
}

// The size of the time or the range that the line starts with, which is up to three words.
pub fn leading_size(line: Str) -> Size {
  var size: Size = 0, end = -1
  words = line.split_n(' ', 4)
  for word in words[..min(words.size, 3)] {
    end += 1 + word.size
    if not read(line[..end]).is_empty() { size = end }
  }

  size
}

pub fn drop_leading(line: Str) -> Str { line[leading_size(line)..].trim() }

// The time in "Ana (softly, 0:03)" stays, since it's part of the aside.
pub fn drop_trailing(line: Str) -> Text {
  (start, last) = line.trim().cut_last(' ')
  if is_time(last else "") and not brackets.any_left_open(start) { start.trim() } else { line }
}

// "Ana (softly, 10:32 AM)" and "Ana (softly) [10:32]" both give "Ana (softly)".
pub fn drop_from_notes(label: Str) -> Text {
  var kept = "", rest = label
  while brackets.find_note(rest) is some(at) and brackets.find_closing(rest[at..]) is some(size) {
    (before, note) = (rest[..at], rest[at..at + size + 1])
    rest = rest[at + size + 1..]
    words = note[1..size].words().list().filter(word => not is_part_of_time(word))
    if not note.has(':') {
      kept.add("{before}{note}")
    } else if words.is_empty() {
      kept.add(before.trim_end())
    } else {
      kept.add("{before}{note[..1]}{words.join(" ").trim_suffix(",")}{note[size..]}")
    }
  }

  kept + rest
}

fn is_part_of_time(word: Str) -> Bool {
  letters = unicode.split_where(word, c => not unicode.is_letter(c)).join("")
  word.has(':') or letters.lower_ascii() is "" | "am" | "pm"
}
