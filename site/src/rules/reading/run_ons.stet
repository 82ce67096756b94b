// Text that's copied from a PDF can lose its line breaks, so a speaker's label also counts just
// after the end of a sentence.
import ./labels
import ./punctuation
import ./speakers { Speakers }
import ./time_rules

// A whole transcript may be on one line, so a label is only looked for this far ahead.
const max_label_bytes = 300

pub fn split_before_labels(line: Str, speakers: Speakers) -> List<Text> {
  var parts = List<Text>(), start = 0, earliest = time_rules.earliest_new_turn(line)
  for at in 1..line.size {
    if at < earliest { continue }
    if not (line.is_boundary(at) and starts_turn(line[..at], line[at..], speakers)) { continue }

    // A time stamp or a line number can end as a sentence does, but nobody said it.
    part = line[start..at].trim()
    if not (time_rules.is_stamp(part) or (start == 0 and labels.is_line_number(part))) {
      parts.push(part)
    }

    (start, earliest) = (at, at + time_rules.earliest_new_turn(line[at..]))
  }

  parts.push(line[start..])
  parts
}

fn starts_turn(before: Str, after: Str, speakers: Speakers) -> Bool {
  if not (punctuation.ends_sentence(before) or labels.starts_with_voice_tag(after)) { return false }
  if punctuation.is_still_ending(before, after) or after.starts_with(" ") { return false }
  start = after.first_bytes(max_label_bytes)
  found = labels.read_explicit(start) else labels.read_past_brackets(start) else return false
  known = speakers.find(found) else return false

  // One letter may well be an initial, or an item of a list.
  found.is_certain or known.size > 1 or (found.label == known and not before.ends_with("."))
}
