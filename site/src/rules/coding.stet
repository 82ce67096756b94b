// What the researcher has attached to a passage.
import ./codebook { CodeId }
import ./passage { Passage }

pub data Coding { codes: Set<CodeId> = Set(), memo: Text = "" }

pub type Codings = Map<Passage, Coding>

pub fn Coding.is_empty(self) -> Bool { @codes.is_empty() and @memo.is_empty() }

// It has all of the other's codes, and the whole of its memo.
pub spec fn Coding.holds(self, other: Coding) -> Bool {
  (every code in other.codes { @codes.has(code) })
    and any at: Int { appears_at(@memo.bytes, other.memo.bytes, at) }
}

pub fn Coding.join(edit self, later: Coding) {
  claim @holds(later) and every other: Coding {
    if (old self).holds(other) { @holds(other) }
  }

  claim every code in @codes { (old @codes).has(code) or later.codes.has(code) }

  @codes.add_all(later.codes)
  if not @memo.is_empty() and not later.memo.is_empty() { @memo.add("\n\n") }
  @memo.add(later.memo)
  prove appears_at(@memo.bytes, later.memo.bytes, @memo.size - later.memo.size)
}

pub fn Coding.swap(edit self, from: CodeId, to: CodeId) {
  claim @memo == old @memo
  claim every code: CodeId {
    @codes.has(code)
      == (code != from and (old @codes).has(code) or code == to and (old @codes).has(from))
  }

  if @codes.swap_remove(from) { @codes.add(to) }
}
