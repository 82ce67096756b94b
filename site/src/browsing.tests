// What the page tests share.
import json
import test_tabs { BrowserTab, css, open_tab }
import ./rules/fixture { small_study }
import ./rules/study { Study }

pub fn open_study(saved: Study, screen: Str = "transcripts") -> BrowserTab {
  tab = open_tab("/?screen={screen}")
  tab.store(:unsent, "study", json.encode(saved))
  tab.reload()
  tab
}

pub fn open_small_study(screen: Str = "transcripts") -> BrowserTab {
  open_study(small_study(), screen: screen)
}

// Each code in the tree, with its number of participants.
pub fn tree_rows(tab: BrowserTab) -> List<Text> {
  (names, counts) = (tab.texts(css(".code-label .name")), tab.texts(css(".code-label .count")))
  List.filled_by(names.size, row => "{names[row]} {counts[row]}")
}

pub fn pick_theme(tab: BrowserTab, name: Str) { tab.click(css(".code-label .name", text: name)) }
