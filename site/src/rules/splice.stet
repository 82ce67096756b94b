// A change to one stretch of a text, and where it leaves the ends of a passage.

// `text` takes the place of the bytes `start..end`.
pub data Splice { start: Size, end: Size, text: Text } where start <= end

// Whether a passage gets the words that are inserted just where it starts or ends.
pub type Insertions = taken | left_out

// Where the byte at this offset ends up, or none if a splice takes it out.
pub spec fn followed(offset: Int, splices: [Splice]) -> Int? {
  it = splices.first() else return offset
  at = try followed(offset, splices[1..])
  if at < it.start { return at }
  if at < it.end { none } else { it.start + it.text.size + at - it.end }
}

pub proof fn a_byte_outside_every_splice_is_kept(offset: Int, splices: [Splice]) {
  require every later, b in splices {
    every a in splices[..later] { a.end <= b.start }
  }

  require every it in splices { not it.start <= offset < it.end }
  claim followed(offset, splices) is some(at)
    and (at == offset or (splices.first() is some(it) and it.start <= min(at, offset)))

  if not splices.is_empty() { a_byte_outside_every_splice_is_kept(offset, splices[1..]) }
}

// None of them only inserts, or only deletes.
pub spec fn only_replace(splices: [Splice]) -> Bool {
  every it in splices { it.start < it.end and not it.text.is_empty() }
}

// Where a passage's start goes. If it's among the old bytes, it goes before the new ones.
pub spec fn start_after(offset: Int, splices: [Splice], insertions: Insertions) -> Int {
  claim if offset == 0 and only_replace(splices) { result == 0 }

  it = splices.first() else return offset
  at = start_after(offset, splices[1..], insertions)
  if at == it.start == it.end {
    if insertions == :taken { at } else { at + it.text.size }
  } else if at <= it.start {
    at
  } else if at < it.end {
    it.start
  } else {
    at + it.text.size - (it.end - it.start)
  }
}

// Where a passage's end goes. If it's among the old bytes, it goes after the new ones.
pub spec fn end_after(offset: Int, splices: [Splice], insertions: Insertions) -> Int {
  claim if offset == 0 and (insertions == :left_out or only_replace(splices)) { result == 0 }
  claim if only_replace(splices) {
    every start: Int {
      if start < offset { start_after(start, splices, insertions) < result }
    }
  }

  it = splices.first() else return offset
  at = end_after(offset, splices[1..], insertions)
  if at == it.start == it.end {
    if insertions == :taken { at + it.text.size } else { at }
  } else if at <= it.start {
    at
  } else if at < it.end {
    it.start + it.text.size
  } else {
    at + it.text.size - (it.end - it.start)
  }
}

// Splices are listed from left to right and made from right to left, so none moves the next.
pub fn applied(text: Str, splices: [Splice]) -> Text {
  claim every offset in 0..text.size {
    if followed(offset, splices) is some(at) { result.get(at) == text[offset] }
  }

  claim if only_replace(splices) {
    every offset: Int {
      every insertions: Insertions {
        (start_after(offset, splices, insertions) < result.size) == (offset < text.size)
      }
    }
  }

  var changed: Text = text
  for it in reverse splices { changed = changed[..it.start] + it.text + changed[it.end..] }

  changed
}

pub fn moved_start(offset: Size, splices: [Splice], insertions: Insertions) -> Size {
  claim result == start_after(offset, splices, insertions)
  claim every byte: Int {
    if followed(byte, splices) is some(now) { (result <= now) == (offset <= byte) }
  }

  var at = offset
  for it in reverse splices {
    goes_before = at < it.end or (at == it.start and insertions == :taken)
    at = if goes_before { min(at, it.start) } else { it.start + it.text.size + at - it.end }
  }

  at
}

pub fn moved_end(offset: Size, splices: [Splice], insertions: Insertions) -> Size {
  claim result == end_after(offset, splices, insertions)
  claim every byte: Int {
    if followed(byte, splices) is some(now) { (now < result) == (byte < offset) }
  }

  var at = offset
  for it in reverse splices {
    goes_after = at > it.start or (at == it.end and insertions == :taken)
    if goes_after { at = it.start + it.text.size + max(at, it.end) - it.end }
  }

  at
}
