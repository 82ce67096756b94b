// The walk up the tree of codes. It takes the bare codes, so that Codebook's claims can use it.
import ./codebook { Code, CodeId }

pub type Codes = Map<CodeId, Code>

// The code, then its parent, and so on. It stops at a loop, which a damaged file could have.
pub fn lineage(codes: Codes, id: CodeId) -> List<CodeId> {
  claim terminates
  claim never panics
  claim result.first() == id
  claim every i in 1..result.size { codes.get(result[i - 1])?.parent == result[i] }
  claim every code in result {
    if codes.get(code)?.parent is some(parent) { result.has(parent) }
  }

  var line: List<CodeId> = [id]
  while codes.get(line[line.size - 1])?.parent is some(parent) and not line.has(parent) {
    invariant line.all_distinct(code => code) and line.size <= codes.size + 1
    decreases codes.size + 1 - line.size

    // No code comes twice, so the line can't outgrow the tree.
    proof pigeonhole(line, code => code, codes.keys())
    line.push(parent)
  }

  line
}

pub fn is_within(codes: Codes, id: CodeId, theme: CodeId) -> Bool { lineage(codes, id).has(theme) }

pub fn has_no_loop(codes: Codes) -> Bool {
  codes.all((id, code) => not (code.parent is some(parent) and is_within(codes, parent, id)))
}

pub spec fn parent_of(codes: Codes, id: CodeId) -> CodeId? { codes.get(id)?.parent }

// What's true of a code, and passes from each child to its parent, is true of all that's above it.
pub proof fn passes_up(codes: Codes, id: CodeId, holds: fn(CodeId) -> Bool) {
  require holds(id)
  require every child: CodeId {
    if holds(child) and parent_of(codes, child) is some(parent) { holds(parent) }
  }

  claim every theme: CodeId {
    if is_within(codes, id, theme) { holds(theme) }
  }

  line = lineage(codes, id)
  prove every i in 0..line.size { holds(line[i]) }
}

// Codes can go to the top, or under an `heir` that isn't inside them, without making a loop.
pub proof fn makes_no_loop(before: Codes, after: Codes, heir: CodeId?) {
  require has_no_loop(before)
  require every id, code in after {
    code.parent == parent_of(before, id)
      or (code.parent == heir and not (heir is some(above) and is_within(before, above, id)))
  }

  claim has_no_loop(after)

  prove every id, code in after {
    if code.parent is some(parent) { not is_within(after, parent, id) }
  } by {
    if code.parent is some(parent) {
      if heir is some(above) and is_within(before, above, parent) {
        passes_up(
          after,
          parent,
          it => is_within(before, parent, it) and is_within(before, above, it),
        )
      } else {
        passes_up(
          after,
          parent,
          it => is_within(before, parent, it)
            or (heir is some(above) and is_within(before, above, it)),
        )
      }
    }
  }
}

pub proof fn is_transitive(codes: Codes, id: CodeId, middle: CodeId, theme: CodeId) {
  claim if is_within(codes, id, middle) and is_within(codes, middle, theme) {
    is_within(codes, id, theme)
  }

  if is_within(codes, id, middle) { passes_up(codes, middle, it => is_within(codes, id, it)) }
}
