// The form of a file of captions, WEBVTT or SRT: its times, comments, tags and escaped characters.
import ./times

const style_tags: List<Text> = ["i", "b", "u", "c", "v", "ruby", "rt"]
const tags_with_settings: List<Text> = ["font", "lang"]

// Only settings, such as "align:start", follow a caption's times.
pub fn is_cue_time(line: Str) -> Bool {
  (from, some(rest)) = line.cut_text(" --> ") else return false
  times.is_time(from) and rest.words().list().all(word => word.trim_suffix(":").has(':'))
}

// A caption's times have fractions of a second, which "22:00 --> 06:00" in an answer doesn't.
pub fn are_captions(lines: [Text]) -> Bool {
  lines.first_where(line => not line.is_empty())?.cut(' ').0 == "WEBVTT"
    or lines.any(line => is_cue_time(line) and (line.has('.') or line.has(',')))
}

// A comment or a style sheet starts after a blank line, and runs to the next.
pub fn without_comments(lines: [Text]) -> List<Text> {
  var kept = List<Text>(), is_comment = false
  for line in lines {
    if is_cue_time(line) {
      is_comment = false
    } else if (kept.last() else "").is_empty() and (line.cut(' ').0 == "NOTE" or line == "STYLE") {
      is_comment = true
    }

    if not is_comment { kept.push(line) }
    if line.is_empty() { is_comment = false }
  }

  kept
}

// The tags that open a voice stay, since those are labels.
pub fn without_tags(line: Str) -> Text {
  parts = line.split('<').list()
  var plain: Text = parts[0]
  for part in parts[1..] {
    if part.cut('>') is (tag, some(rest)) and is_dropped(tag) {
      plain.add(rest)
    } else {
      plain.add("<{part}")
    }
  }

  plain
}

// "<laughs>" and "<I mean>" are the transcriber's words, and not tags.
fn is_dropped(tag: Str) -> Bool {
  (start, settings) = tag.trim_prefix("/").cut(' ')
  name = start.cut('.').0.lower_ascii()
  tags_with_settings.has(name)
    or (settings is none and (style_tags.has(name) or times.is_time(tag)))
}

// "&amp;" goes last, so that "&amp;lt;" gives "&lt;".
pub fn unescaped(text: Str) -> Text {
  text.replace("&lt;", "<").replace("&gt;", ">").replace("&nbsp;", " ").replace("&amp;", "&")
}
