// Splits a code by piles of its passages, each of which becomes a new code.
import unicode
import ./codebook { CodeId, Codebook }
import ./passage { Passage }
import ./study { Study }

pub data Pile { name: Text = "", passages: List<Passage> = [] }

// What has to be put right before the split can be made. An empty pile is ignored.
pub fn problem(codebook: Codebook, piles: [Pile]) -> Text? {
  var names = Set<Text>()
  for pile in piles {
    if pile.passages.is_empty() { continue }
    match codebook.name_error(pile.name) {
      some(:blank) => return "Name each pile that has passages."
      some(:taken) => return "There’s already a code called “{pile.name.trim()}”."
      none => if not names.add(unicode.name_key(pile.name)) {
        return "Two piles have the same name."
      }
    }
  }

  if names.is_empty() { "Move some passages to a new pile." } else { none }
}

// The new codes go inside the source if `is_nested`, and otherwise beside it.
pub fn split(edit study: Study, source: CodeId, piles: [Pile], is_nested: Bool) {
  parent: CodeId? = if is_nested { source } else { study.codebook.codes[source].parent }
  for pile in piles {
    if not pile.passages.is_empty() {
      _ = study.split_off(source, pile.passages, pile.name, parent)
    }
  }
}
