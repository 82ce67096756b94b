// Splits a code by piles of its passages, each of which becomes a new code.
import unicode
import ./ancestry
import ./codebook { CodeId, Codebook }
import ./passage { Passage }
import ./study { Study }
import ./typed_name

pub data Pile { name: Text = "", passages: List<Passage> = [] }

// What has to be put right before the split can be made. An empty pile is ignored.
pub fn problem(codebook: Codebook, piles: [Pile]) -> Text? {
  var names = Set<Text>()
  for pile in piles {
    if pile.passages.is_empty() { continue }
    match codebook.name_error(pile.name) {
      some(:blank) => return "Name each pile that has passages."
      some(:taken) => return "There’s already a code called “{pile.name.trim()}”."
      none => if not names.add(typed_name.key(pile.name)) { return "Two piles have the same name." }
    }
  }

  if names.is_empty() { "Move some passages to a new pile." } else { none }
}

// The new codes go inside the source if `is_nested`, and otherwise beside it. Returns each pile's
// code, or none for an empty pile.
pub fn split(edit study: Study, source: CodeId, piles: [Pile], is_nested: Bool) -> List<CodeId?> {
  require study.codebook.codes.has(source)
  claim keeps_the_rest(old study, study, source)
  claim if succeeds { is_sorted(old study, study, source, piles, result) }
  claim if succeeds {
    spec home: CodeId? = if is_nested { source } else { (old study).codebook.codes[source].parent }
    has_new_codes((old study).codebook, study.codebook, home, piles, result)
  }

  // No theme gains or loses a passage, apart from the source if its piles go beside it.
  claim if succeeds {
    every theme, _ in (old study).codebook.codes {
      if is_nested or theme != source {
        every passage: Passage {
          study.falls_under(passage, theme) == (old study).falls_under(passage, theme)
        }
      }
    }
  }

  parent: CodeId? = if is_nested { source } else { study.codebook.codes[source].parent }
  var made = List<CodeId?>()
  for at, pile in piles {
    invariant keeps_the_rest(old study, study, source)
    invariant has_new_codes((old study).codebook, study.codebook, parent, piles[..at], made)
    invariant is_sorted(old study, study, source, piles[..at], made)

    if pile.passages.is_empty() {
      made.push(none)
    } else {
      spec before = study
      made.push(study.split_off(source, pile.passages, pile.name, parent))
      prove keeps_the_rest(before, study, source)
    }
  }

  proof keeps_themes(old study, study, source, parent, piles, made)
  made
}

// The same passages are there, with their memos and their other codes, and no code that was there
// has changed.
spec fn keeps_the_rest(before: Study, after: Study, source: CodeId) -> Bool {
  identical(after.interviews, before.interviews)
    and (every passage: Passage {
      after.codings.get(passage)?.memo == before.codings.get(passage)?.memo
    })
    and every id, code in before.codebook.codes {
      after.codebook.codes.get(id) == code and every passage: Passage {
        id == source or after.has_code(passage, id) == before.has_code(passage, id)
      }
    }
}

// Each pile that isn't empty has a new code of its own under `parent`, and there are no others.
spec fn has_new_codes(
  before: Codebook,
  after: Codebook,
  parent: CodeId?,
  piles: [Pile],
  made: [CodeId?],
) -> Bool {
  made.size == piles.size
    and (every id, _ in after.codes { before.codes.has(id) or made.has(id) })
    and every at, pile in piles {
      if made[at] is some(id) {
        not pile.passages.is_empty()
          and not before.codes.has(id)
          and not made[..at].has(id)
          and after.codes.get(id) is some(code)
          and code.name == unicode.trim(pile.name)
          and code.parent == parent
      } else {
        pile.passages.is_empty()
      }
    }
}

// Each of the source's passages has the code of the first pile that it's in, or else stays.
spec fn is_sorted(
  before: Study,
  after: Study,
  source: CodeId,
  piles: [Pile],
  made: [CodeId?],
) -> Bool {
  made.size == piles.size and every passage: Passage {
    had_source = before.has_code(passage, source)
    after.has_code(passage, source) == (had_source and is_in_none(passage, piles, piles.size))
      and every at, pile in piles {
        if made[at] is some(id) {
          after.has_code(passage, id)
            == (had_source and pile.passages.has(passage) and is_in_none(passage, piles, at))
        }
      }
  }
}

// Whether the passage is in none of the first `count` piles.
spec fn is_in_none(passage: Passage, piles: [Pile], count: Int) -> Bool {
  every at, pile in piles { at >= count or not pile.passages.has(passage) }
}

// A new code is within the same themes as the source, so a passage that moves to it stays in them.
proof fn keeps_themes(
  before: Study,
  after: Study,
  source: CodeId,
  parent: CodeId?,
  piles: [Pile],
  made: [CodeId?],
) {
  require before.codebook.codes.get(source) is some(code)
    and (parent == source or parent == code.parent)
  require keeps_the_rest(before, after, source) and is_sorted(before, after, source, piles, made)
  require has_new_codes(before.codebook, after.codebook, parent, piles, made)
  claim every theme, _ in before.codebook.codes {
    if parent == source or theme != source {
      every passage: Passage {
        after.falls_under(passage, theme) == before.falls_under(passage, theme)
      }
    }
  } by {
    prove every id, _ in before.codebook.codes {
      after.codebook.is_within(id, theme) == before.codebook.is_within(id, theme)
    } by {
      ancestry.keeps_lineage(before.codebook.codes, after.codebook.codes, id)
    }

    ancestry.follows_parents(after.codebook.codes, source, theme)
    prove every id: CodeId {
      if made.has(id) {
        after.codebook.is_within(id, theme) == before.codebook.is_within(source, theme)
      }
    } by {
      ancestry.follows_parents(after.codebook.codes, id, theme)
    }

    prove every passage: Passage {
      if before.has_code(passage, source) and before.codebook.is_within(source, theme) {
        after.falls_under(passage, theme)
      }
    } by {
      if piles.find_where(pile => pile.passages.has(passage)) is some(at) {
        prove made[at] is some(id) and after.has_code(passage, id)
      }
    }
  }
}
