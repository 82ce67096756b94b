// The walk up the tree of codes. It takes the bare codes, so that Codebook's claims can use it.
import ./codebook { Code, CodeId }

pub type Codes = Map<CodeId, Code>

// The code, then its parent, and so on. It stops at a loop, which a damaged file could have.
pub fn lineage(codes: Codes, id: CodeId) -> List<CodeId> {
  claim terminates
  claim never panics
  claim result.first() == id
  claim every i in 1..result.size { codes.get(result[i - 1])?.parent == result[i] }
  claim every code in result {
    if codes.get(code)?.parent is some(parent) { result.has(parent) }
  }

  var line: List<CodeId> = [id]
  while codes.get(line[line.size - 1])?.parent is some(parent) and not line.has(parent) {
    invariant line.all_distinct(code => code) and line.size <= codes.size + 1
    decreases codes.size + 1 - line.size

    // No code comes twice, so the line can't outgrow the tree.
    proof pigeonhole(line, code => code, codes.keys())
    line.push(parent)
  }

  line
}
