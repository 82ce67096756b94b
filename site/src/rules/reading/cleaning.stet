// Takes out what nobody said: spare spacing, time stamps, and the layout and markup of captions.
import unicode
import ./captions { is_cue_time }
import ./labels
import ./stretch { Stretch }
import ./time_rules

// A word processor's soft returns and page breaks are among these.
const line_breaks: List<Text> = ["\r\n", "\r", "\u{b}", "\u{c}", "\u{85}", "\u{2028}", "\u{2029}"]

// No text has this character.
const mask = "\u{fdd0}"

// Has `divide` find the stretches in the lines that are left. A voice tag that was only quoted, as
// in "&lt;v Bo&gt;", would look like a real one there, so it has a mask until `divide` is done.
pub fn with_spoken_lines(pasted: Str, divide: fn([Text]) -> List<Stretch>) -> List<Stretch> {
  lines = plain_lines(pasted)
  spoken = if captions.are_captions(lines) {
    without_markup(without_layout(captions.without_comments(lines)))
  } else {
    without_layout(lines)
  }

  divide(spoken).map(it => Stretch { ..it, speaker: unmasked(it.speaker), text: unmasked(it.text) })
}

fn with_quoted_tags_masked(line: Str) -> Text {
  var masked: Text = line
  for tag in ["v ", "v&nbsp;", "v.", "/v"] {
    masked = masked.replace("&lt;{tag}", "&lt;{mask}{tag}")
  }

  masked
}

fn unmasked(text: Str) -> Text { text.replace("<{mask}", "<") }

fn plain_lines(pasted: Str) -> List<Text> {
  var plain = pasted.replace("\u{a0}", " ")
  for mark in line_breaks { plain = plain.replace(mark, "\n") }
  plain.lines().map(line => single_spaced(unicode.trim(line)))
}

fn single_spaced(line: Str) -> Text { line.words().list().join(" ") }

fn without_layout(lines: [Text]) -> List<Text> {
  var spoken = List<Text>()
  for index, line in lines {
    (previous, next) = (lines.get(index - 1) else "", lines.get(index + 1) else "")
    if not is_layout(previous, line, next) { spoken.push(line) }
  }

  spoken
}

fn is_layout(previous: Str, line: Str, next: Str) -> Bool {
  if is_cue_time(line) or line == "WEBVTT" { return true }

  // Above a caption's times there may be its number or its name, or else the last one's last word.
  if is_cue_time(next) and not line.has(' ') {
    return line.is_empty() or previous.is_empty() or labels.is_line_number(line)
  }

  time_rules.is_stamp_line(previous, line, next)
}

fn without_markup(lines: [Text]) -> List<Text> {
  var plain = List<Text>()
  for line in lines {
    words = single_spaced(captions.unescaped(with_quoted_tags_masked(captions.without_tags(line))))
    if words.is_empty() and not line.is_empty() { continue }

    // The end of a voice is speech, even if it's only a name or a time.
    if line.contains("</v>") and labels.read_explicit(words) is none and not plain.is_empty() {
      plain[plain.size - 1] = "{plain[plain.size - 1]} {words}".trim()
    } else {
      plain.push(words)
    }
  }

  plain
}
