// The walk up the tree of codes. It takes the bare codes, so that Codebook's claims can use it.
import ./codebook { Code, CodeId }

pub type Codes = Map<CodeId, Code>

// The code, then its parent, and so on. It stops at a loop, which a damaged file could have.
pub fn lineage(codes: Codes, id: CodeId) -> List<CodeId> {
  claim terminates
  claim never panics
  claim result.first() == id
  claim every i in 1..result.size { codes.get(result[i - 1])?.parent == result[i] }
  claim every code in result {
    if codes.get(code)?.parent is some(parent) { result.has(parent) }
  }

  var line: List<CodeId> = [id]
  while codes.get(line[line.size - 1])?.parent is some(parent) and not line.has(parent) {
    decreases codes.size + 1 - line.size

    // No code comes twice, so the line can't outgrow the tree.
    proof pigeonhole(line, code => code, codes.keys())
    line.push(parent)
  }

  line
}

pub fn is_within(codes: Codes, id: CodeId, theme: CodeId) -> Bool { lineage(codes, id).has(theme) }

pub fn has_no_loop(codes: Codes) -> Bool {
  codes.all((id, code) => not (code.parent is some(parent) and is_within(codes, parent, id)))
}

pub spec fn parent_of(codes: Codes, id: CodeId) -> CodeId? { codes.get(id)?.parent }

// What's true of a code, and passes from each child to its parent, is true of all that's above it.
pub proof fn passes_up(codes: Codes, id: CodeId, holds: fn(CodeId) -> Bool) {
  require holds(id)
  require every child: CodeId {
    if holds(child) and parent_of(codes, child) is some(parent) { holds(parent) }
  }

  claim every theme: CodeId {
    if is_within(codes, id, theme) { holds(theme) }
  }

  line = lineage(codes, id)
  prove every i in 0..line.size { holds(line[i]) }
}

// Codes can go to the top, or under an `heir` that isn't inside them, without making a loop.
pub proof fn makes_no_loop(before: Codes, after: Codes, heir: CodeId?) {
  require has_no_loop(before)
  require every id, code in after {
    code.parent == parent_of(before, id)
      or (code.parent == heir and not (heir is some(above) and is_within(before, above, id)))
  }

  claim has_no_loop(after)

  prove every id, code in after {
    if code.parent is some(parent) { not is_within(after, parent, id) }
  } by {
    if code.parent is some(parent) {
      if heir is some(above) and is_within(before, above, parent) {
        passes_up(
          after,
          parent,
          it => is_within(before, parent, it) and is_within(before, above, it),
        )
      } else {
        passes_up(
          after,
          parent,
          it => is_within(before, parent, it)
            or (heir is some(above) and is_within(before, above, it)),
        )
      }
    }
  }
}

pub proof fn is_transitive(codes: Codes, id: CodeId, middle: CodeId, theme: CodeId) {
  claim if is_within(codes, id, middle) and is_within(codes, middle, theme) {
    is_within(codes, id, theme)
  }

  if is_within(codes, id, middle) { passes_up(codes, middle, it => is_within(codes, id, it)) }
}

// What "within" means, with no mention of the walk.
pub proof fn follows_parents(codes: Codes, id: CodeId, theme: CodeId) {
  claim is_within(codes, id, theme)
    == (id == theme or (parent_of(codes, id) is some(parent) and is_within(codes, parent, theme)))

  passes_up(
    codes,
    id,
    it => it == id or (parent_of(codes, id) is some(parent) and is_within(codes, parent, it)),
  )
  if parent_of(codes, id) is some(parent) { is_transitive(codes, id, parent, theme) }
}

// In a tree, nothing else follows the parents in that way.
pub proof fn is_the_branch(codes: Codes, theme: CodeId, is_inside: fn(CodeId) -> Bool) {
  require has_no_loop(codes)
  require every id: CodeId {
    is_inside(id) == (id == theme or (parent_of(codes, id) is some(parent) and is_inside(parent)))
  }

  claim every id: CodeId { is_within(codes, id, theme) == is_inside(id) } by {
    if not is_inside(id) {
      passes_up(codes, id, it => not is_inside(it))
    } else if not is_within(codes, id, theme) {
      passes_up(codes, id, it => is_inside(it) and is_within(codes, id, it))
      reaches_the_top(codes, id)
    }
  }
}

// Every code is under a main theme.
pub proof fn reaches_the_top(codes: Codes, id: CodeId) {
  require has_no_loop(codes)
  claim lineage(codes, id).last() is some(top) and parent_of(codes, top) is none

  line = lineage(codes, id)
  last = line[line.size - 1]
  prove every i in 0..line.size { is_within(codes, line[i], last) } by {
    prove every j in i..line.size { is_within(codes, line[i], line[j]) }
  }
}

// Of two themes that hold the same code, one holds the other.
pub proof fn are_nested(codes: Codes, id: CodeId, first: CodeId, second: CodeId) {
  claim if is_within(codes, id, first) and is_within(codes, id, second) {
    is_within(codes, first, second) or is_within(codes, second, first)
  }

  if is_within(codes, id, first) {
    prove every it: CodeId {
      if it != first and is_within(codes, it, first) {
        parent_of(codes, it) is some(parent) and is_within(codes, parent, first)
      }
    } by {
      follows_parents(codes, it, first)
    }

    passes_up(codes, id, it => is_within(codes, it, first) or is_within(codes, first, it))
  }
}

// Two codes are never each inside the other.
pub proof fn goes_one_way(codes: Codes, first: CodeId, second: CodeId) {
  require has_no_loop(codes)
  claim first == second or not (is_within(codes, first, second) and is_within(codes, second, first))

  follows_parents(codes, first, second)
  if parent_of(codes, first) is some(parent) { is_transitive(codes, parent, second, first) }
}

// Adding codes changes nothing above one that was already there.
pub proof fn keeps_lineage(before: Codes, after: Codes, id: CodeId) {
  require before.has(id)
  require every it, code in before {
    parent_of(after, it) == code.parent
      and if code.parent is some(parent) { before.has(parent) } else { true }
  }

  claim every theme: CodeId { is_within(after, id, theme) == is_within(before, id, theme) }

  passes_up(before, id, it => before.has(it) and is_within(after, id, it))
  passes_up(after, id, it => before.has(it) and is_within(before, id, it))
}
