// What the tests of reading share: ways to write a transcript, and to see what was read.
import ../transcript { parse }

pub fn read_back(pasted: Str) -> Text {
  parse(pasted).map(turn => "{turn.speaker}={turn.text}").join("|")
}

// The turns from Ana's answer on, where Sam and Bo have already spoken.
pub fn after_question(answer: Str) -> Text {
  read_back("Sam: Why?\nBo: Well.\nAna: {answer}").replace("Sam=Why?|Bo=Well.|", "")
}

// Each word, with its speaker.
pub fn credited(speaker: Str, text: Str) -> List<Text> {
  text.words().list().map(word => "{speaker}: {word}")
}

pub type Speaker = interviewer | ana | bo

pub table LabelStyle | pattern: Str {
  plain              | "#: "
  own_line           | "#:\n"
  bold               | "**#:** "
  stamped            | "[00:01:02] #: "
  timed              | "# (01:02): "
  annotated          | "# (laughing): "
  full_width         | "#："
  voice              | "<v #>"
}

pub table RemarkStyle | opening: Str    | closing: Str {
  square              | "[#: "          | "]"
  round               | "(#: "          | ")"
  wrapped             | "[#:\n"         | "]"
  annotated           | "(# (softly): " | ")"
  curly               | "\{#: "         | "}"
  angled              | "<#: "          | ">"
}

// What follows a name. Brackets that `say` the same aren't different.
pub table Note | text: Str         | says: Str      | is_small: Bool {
  mother       | " (mother)"       | "mother"       | true
  father       | " (father)"       | "father"       | true
  phrase       | " [birth mother]" | "birth mother" | true
  capitals     | " (Father)"       | "father"       | false
  nothing      | ""                | ""             | false
}

pub type Position = own_line | after_sentence | remark
