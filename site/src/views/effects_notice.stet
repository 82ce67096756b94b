// Says what a change of words will do to the passages, or why it can't be made.
import ../rules/passage { Passage }
import ../rules/turn_edits { Effects }
import ../state/desk

const most_named = 8

pub view EffectsNotice(effects: Effects) {
  if effects.is_refused() {
    emptied = if effects.empties_a_turn { "the turn" } else { described(effects.emptied) }
    <p class="alert danger">
      "That would leave {emptied} with no words. Type “[removed]” instead."
    </p>
    return
  }

  if not effects.stretched.is_empty() {
    <p class="alert warning">
      "{described(effects.stretched)} will be stretched to take in all the new words."
    </p>
  }
  if not effects.joined.is_empty() {
    <p class="alert warning">
      "{described(effects.joined)} will be joined where they cover the same words, with all their codes and memos."
    </p>
  }
}

// Such as "2 passages (Rent, Bills)". One with no code goes by its memo.
fn described(passages: [Passage]) -> Text {
  var names = Set<Text>()
  for passage in passages {
    coding = desk.current.coding_of(passage)
    for code in coding.codes { names.add(desk.codebook.codes[code].name) }
    if coding.codes.is_empty() { names.add("memo “{coding.memo.first_chars(40)}”") }
  }

  named = names.keys()[..min(names.size, most_named)].join(", ")
  more = if names.size > most_named { " and others" } else { "" }
  "{passages.size.with_noun("passage", "passages")} ({named}{more})"
}
