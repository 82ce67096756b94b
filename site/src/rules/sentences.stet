// Where the sentences of a turn begin and end, for the search and for a quote's context.

// Where the sentence that has reached this offset began.
pub fn start_of(text: Str, offset: Size) -> Size {
  var start = offset
  while start > 0 and not is_between_sentences(text, start - 1) { start -= 1 }
  start
}

// Where the sentence that goes on from this offset ends.
pub fn end_of(text: Str, offset: Size) -> Size {
  var end = offset
  while end < text.size and not is_between_sentences(text, end) { end += 1 }
  end
}

// The start of the last sentence that has no words from this offset on.
pub fn start_before(text: Str, offset: Size) -> Size? {
  var at = offset
  while at < text.size and text[at].is_space() { at += 1 }
  if at < text.size { at = start_of(text, at) }
  while at > 0 and text[at - 1].is_space() { at -= 1 }
  if at > 0 { start_of(text, at) } else { none }
}

// The end of the first sentence that has no words before this offset.
pub fn end_after(text: Str, offset: Size) -> Size? {
  var at = offset
  while at > 0 and text[at - 1].is_space() { at -= 1 }
  if at > 0 { at = end_of(text, at) }
  while at < text.size and text[at].is_space() { at += 1 }
  if at < text.size { end_of(text, at) } else { none }
}

fn is_between_sentences(text: Str, at: Int) -> Bool {
  text[at] == '\n' or (text[at] == ' ' and at > 0 and text[at - 1] is '.' | '?' | '!')
}
