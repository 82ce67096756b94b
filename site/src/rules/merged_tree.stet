// What a merge does to the tree of codes. This is only for claims, and none of it runs.
import ./ancestry { Codes, follows_parents, has_no_loop, is_transitive, is_within, parent_of }
import ./codebook { CodeId }

// The source's children go to the target, and a target that was inside it takes its place. No other
// code moves.
pub spec fn parent_after(before: Codes, source: CodeId, target: CodeId, id: CodeId) -> CodeId? {
  if id == target and is_within(before, target, source) { return parent_of(before, source) }
  if parent_of(before, id) == source { target } else { parent_of(before, id) }
}

// The target gets both branches. Any other theme can only gain or lose the codes in those, and not
// even that if it held both of them, or neither.
pub spec fn has_right_branch(
  before: Codes,
  after: Codes,
  source: CodeId,
  target: CodeId,
  theme: CodeId,
) -> Bool {
  held_just_one = is_within(before, source, theme) != is_within(before, target, theme)
  every id: CodeId {
    is_merged = is_within(before, id, source) or is_within(before, id, target)
    if theme == target {
      is_within(after, id, theme) == (is_merged and id != source)
    } else {
      id == source
        or (is_merged and held_just_one)
        or is_within(after, id, theme) == is_within(before, id, theme)
    }
  }
}

// Whether the code `id` is within `theme` after the merge.
spec fn is_within_after(
  before: Codes,
  source: CodeId,
  target: CodeId,
  id: CodeId,
  theme: CodeId,
) -> Bool {
  if id == source { return false }
  if theme == target {
    return is_within(before, id, source) or is_within(before, id, target)
  }

  // A theme inside the source only loses the target's branch, if that steps out of it.
  if is_within(before, theme, source) {
    steps_out = is_within(before, id, target) and is_within(before, target, theme)
    return is_within(before, id, theme) and not steps_out
  }

  is_within(before, if is_within(before, id, source) { target } else { id }, theme)
}

pub proof fn has_those_branches(
  before: Codes,
  after: Codes,
  source: CodeId,
  target: CodeId,
  theme: CodeId,
) {
  require has_no_loop(before) and has_no_loop(after) and target != source and theme != source
  require every id: CodeId {
    parent_of(after, id)
      == if id == source { none } else { parent_after(before, source, target, id) }
  }

  claim has_right_branch(before, after, source, target, theme)

  ancestry.goes_one_way(before, theme, source)
  ancestry.goes_one_way(before, theme, target)
  prove every id: CodeId {
    if is_within(before, id, source) and not is_within(before, theme, source) {
      is_within(before, id, theme) == is_within(before, source, theme)
    }
  } by {
    ancestry.are_nested(before, id, source, theme)
    is_transitive(before, id, source, theme)
  }

  prove every id: CodeId {
    is_within_after(before, source, target, id, theme)
      == (id == theme
        or (parent_of(after, id) is some(parent)
          and is_within_after(before, source, target, parent, theme)))
  } by {
    follows_parents(before, id, theme)
    follows_parents(before, id, source)
    follows_parents(before, id, target)
    follows_parents(before, source, theme)
    is_transitive(before, target, theme, source)
    if parent_of(before, source) is some(above) {
      is_transitive(before, above, target, source)
      is_transitive(before, above, theme, source)
    }
  }

  ancestry.is_the_branch(after, theme, id => is_within_after(before, source, target, id, theme))
}
