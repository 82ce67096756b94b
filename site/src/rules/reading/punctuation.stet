// Says whether a transcript's sentence has ended, which is a clue to where a turn can start.

const stops: List<Text> = [".", "?", "!", "…", "。", "？", "！"]
const closing_marks: List<Text> = ["]", ")", "\"", "'", "”", "’", "»", "—"]
const sentence_ends = stops + closing_marks
const titles: List<Text> = ["Dr.", "Mr.", "Mrs.", "Ms.", "Prof."]

// Whether the line leaves a sentence for the next one to finish.
pub fn stops_mid_sentence(line: Str) -> Bool {
  not (line.is_empty() or line.ends_with(":") or sentence_ends.any(mark => line.ends_with(mark)))
}

// Whether a sentence ends where this part of a line does.
pub fn ends_sentence(text: Str) -> Bool {
  words = text.strip_suffix(" ") else return stops.any(mark => text.ends_with(mark))
  if titles.any(title => words.ends_with(title)) { return false }
  is_cut_off = words.ends_with("-") and not words.ends_with(" -") and words != "-"
  is_cut_off or sentence_ends.any(mark => words.ends_with(mark))
}

// Whether the sentence before has more marks to come, as in "what?!" or "no.”".
pub fn is_still_ending(before: Str, after: Str) -> Bool {
  not before.ends_with(" ") and sentence_ends.any(mark => after.starts_with(mark))
}
