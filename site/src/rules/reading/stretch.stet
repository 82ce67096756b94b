// Starts a new stretch of words at each line that has a speaker's label.
import ./labels { Labeled, Line, no_speaker }
import ./punctuation { stops_mid_sentence }
import ./speakers { Speakers }
import ./time_rules

// The words from one label to the next. `gap` joins them to the turn before, if it's the same
// speaker's. `whole_label` is none unless they surely began with a label, since one that may well
// be speech mustn't join two namesakes.
pub data Stretch { speaker: Text, whole_label: Text? = none, gap: Text, text: Text }

pub fn divide_at_labels(texts: [Text], speakers: Speakers) -> List<Stretch> {
  lines = texts.map(text => Line { text, labeled: speakers.read_label(text) })
  kept_whole = time_rules.lines_to_keep_whole(lines)
  var stretches: List<Stretch> = [Stretch { speaker: no_speaker, gap: " ", text: "" }], gap = " "
  for line in lines {
    var words = copy line.text
    so_far = stretches[stretches.size - 1].text
    is_first_line = stretches.size > 1 and so_far.is_empty()
    if line.labeled is some(found) and not (is_first_line and is_address(line.text, found)) {
      stays_whole = kept_whole.has(line.text)
      is_doubtful = stays_whole or may_finish_sentence(so_far, line.text, found)
      whole_label: Text? = if is_doubtful { none } else { found.whole_label }
      stretches.push(Stretch { speaker: found.label, whole_label, gap, text: "" })
      if not stays_whole { words = found.words }
    }

    if words.is_empty() {
      gap = "\n"
      continue
    }

    edit last = stretches[stretches.size - 1]
    if last.text.is_empty() { last.gap = gap } else { last.text.add(gap) }
    last.text.add(words)
    gap = " "
  }

  stretches
}

// As a turn's first words, "Ana - why?" is said to Ana, and isn't her label mistyped.
fn is_address(line: Str, found: Labeled) -> Bool {
  not found.words.is_empty() and labels.read_dashed(line)?.words == found.words
}

// After "It's the", the line "parent" or "parent - teacher evening" is likely to be wrapped speech.
fn may_finish_sentence(so_far: Str, line: Str, found: Labeled) -> Bool {
  (line == found.whole_label or is_address(line, found)) and stops_mid_sentence(so_far)
}
