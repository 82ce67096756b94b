// A passage that the page keeps hold of for a while. Undo or another tab may divide, join or reword
// turns meanwhile, and the passage's place would then mean other words.
import ./passage { Passage }
import ./study { Study }

// The size of each turn before the passage, the text of its own turns, and the labels that its
// words can be given to.
data Setting { sizes: List<Size>, texts: List<Text>, labels: List<Text> }

pub type Bookmark { passage: Passage, setting: Setting? }

pub fn Bookmark.new(passage: Passage, within: Study) -> Bookmark {
  Bookmark { passage, setting: setting_of(passage, within) }
}

// It's none if the words may have moved or changed, or have gone.
pub fn Bookmark.passage_in(self, within: Study) -> Passage? {
  if @setting == try setting_of(@passage, within) { @passage } else { none }
}

fn setting_of(passage: Passage, within: Study) -> Setting? {
  whole = try within.interviews.get(passage.interview)
  end = min(passage.end.turn + 1, whole.turns.size)
  start = min(passage.start.turn, end)
  Setting {
    sizes: whole.turns[..start].map(turn => turn.text.size),
    texts: whole.turns[start..end].map(turn => turn.text),
    labels: whole.roles.keys(),
  }
}
