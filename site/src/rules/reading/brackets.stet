// Finds brackets, and where they close.

// A note on a name, as in "Sam (Laughs)", is in one of these. A remark can be in any kind.
const note_openings = ascii_set("([")

pub table closing_for(opening: u8) -> u8? {
  '['  => ']'
  '('  => ')'
  '{'  => '}'
  '<'  => '>'
  else => none
}

// Where the bracket that `text` starts with is closed.
pub fn find_closing(text: Str) -> Int? {
  var depth = 0
  for at, byte in text.bytes {
    if byte == text[0] { depth += 1 }
    if byte == closing_for(text[0]) { depth -= 1 }
    if depth == 0 { return at }
  }

  none
}

// The colon in "and [sighs] so [Sam: Really?]" is the remark's, and not the line's.
pub fn any_left_open(text: Str) -> Bool {
  for at, byte in text.bytes {
    if closing_for(byte) is not none and find_closing(text[at..]) is none { return true }
  }

  false
}

// Where the label's first note opens.
pub fn find_note(label: Str) -> Size? { label.find_in(note_openings) }

// "Sam (Laughs!)" gives "Sam (Laughs)".
pub fn with_plain_notes(label: Str) -> Text {
  var plain = "", depth = 0
  for character in label.chars {
    if character is '(' | '[' { depth += 1 }
    if character is ')' | ']' { depth -= 1 }
    if depth <= 0 or character is not '?' | '!' | ';' { plain.push_char(character) }
  }

  plain
}
