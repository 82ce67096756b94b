// A change to one stretch of a text, and where it leaves the ends of a passage.

// `text` takes the place of the bytes `start..end`.
pub data Splice { start: Size, end: Size, text: Text } where start <= end

// Splices are listed from left to right and made from right to left, so none moves the next.
pub fn applied(text: Str, splices: [Splice]) -> Text {
  var changed: Text = text
  for it in reverse splices { changed = changed[..it.start] + it.text + changed[it.end..] }
  changed
}

// A start that's among the old bytes goes before the new ones. One at an insertion goes after it.
pub fn moved_start(offset: Size, splices: [Splice]) -> Size {
  var at = offset
  for it in reverse splices {
    at = if at < it.end { min(at, it.start) } else { it.start + it.text.size + at - it.end }
  }

  at
}

// An end that's among the old bytes goes after the new ones. One at an insertion stays before it.
pub fn moved_end(offset: Size, splices: [Splice]) -> Size {
  var at = offset
  for it in reverse splices {
    if at > it.start { at = it.start + it.text.size + max(at, it.end) - it.end }
  }

  at
}
