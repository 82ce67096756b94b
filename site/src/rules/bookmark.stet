// A passage that the page keeps hold of for a while. Undo or another tab may divide or join turns
// meanwhile, and the passage's place would then mean other words.
import ./passage { Passage }
import ./study { Study }

pub type Bookmark { passage: Passage, sizes: List<Size>? }

pub fn Bookmark.new(passage: Passage, within: Study) -> Bookmark {
  Bookmark { passage, sizes: turn_sizes(passage, within) }
}

// It's none if the words may have moved, or have gone.
pub fn Bookmark.passage_in(self, within: Study) -> Passage? {
  if @sizes == try turn_sizes(@passage, within) { @passage } else { none }
}

// The size of each turn as far as the passage's last.
fn turn_sizes(passage: Passage, within: Study) -> List<Size>? {
  turns = (try within.interviews.get(passage.interview)).turns
  turns[..min(passage.end.turn + 1, turns.size)].map(turn => turn.text.size)
}
