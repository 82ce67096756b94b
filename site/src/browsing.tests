// What the page tests share.
import json
import test_tabs { BrowserTab, open_tab }
import ./rules/fixture { small_study }
import ./rules/study { Study }

pub fn open_study(saved: Study, screen: Str = "transcripts") -> BrowserTab {
  tab = open_tab("/?screen={screen}")
  tab.store(:unsent, "study", json.encode(saved))
  tab.reload()
  tab
}

pub fn open_small_study(screen: Str = "transcripts") -> BrowserTab {
  open_study(small_study(), screen: screen)
}
