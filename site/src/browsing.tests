// What the page tests share.
import json
import test_tabs { BrowserTab, css, open_tab, wait }
import ./rules/backup
import ./rules/fixture { small_study }
import ./rules/study { Study }

pub fn open_study(saved: Study, screen: Str = "transcripts") -> BrowserTab {
  tab = open_tab("/?screen={screen}")
  tab.store(:unsent, "study", json.encode(saved))
  tab.reload()
  tab
}

pub fn open_small_study(screen: Str = "transcripts") -> BrowserTab {
  open_study(small_study(), screen: screen)
}

// No turn wraps in a window this wide, which `select_words` needs.
pub fn open_wide(saved: Study) -> BrowserTab {
  tab = open_study(saved)
  tab.resize(1600, 900)
  tab
}

// Adds the interview "Visit" through its dialog. " / " stands for a line break.
pub fn paste_into_empty_study(pasted: Str) -> BrowserTab {
  tab = open_study(Study("Empty"))
  tab.click("Paste a transcript")
  tab.type("Title", "Visit")
  tab.paste(css("textarea"), pasted.replace(" / ", "\n"))
  tab.click("Add interview")
  tab
}

pub fn saved_study(tab: BrowserTab) -> Study {
  backup.read(tab.stored(:unsent, "study") else "") else panic("no study is saved")
}

// Makes a code in the tree, and puts it on no passage.
pub fn add_code(tab: BrowserTab, name: Str) {
  tab.click("New code")
  tab.type("Name", name)
  tab.click("Save")
}

// `menu` names the turn, as in "Ana, turn 2".
pub fn open_whole_turn(tab: BrowserTab, menu: Str) {
  tab.click(menu)
  tab.click("Code this whole turn")
}

// Opens the passage whose note in the margin shows this code.
pub fn open_note(tab: BrowserTab, code: Str) { tab.click(css(".margin-note", showing: code)) }

// Gives the passage that's open a code, which is made if it's new.
pub fn give_code(tab: BrowserTab, name: Str) {
  tab.type("Find or make a code", name)
  tab.press("enter")
}

// Each code in the tree, with its number of participants.
pub fn tree_rows(tab: BrowserTab) -> List<Text> {
  (names, counts) = (tab.texts(css(".code-label .name")), tab.texts(css(".code-label .count")))
  List.filled_by(names.size, row => "{names[row]} {counts[row]}")
}

pub fn pick_theme(tab: BrowserTab, name: Str) { tab.click(css(".code-label .name", text: name)) }

// The quotes that are showing, each followed by its memo if it has one.
pub fn quotes(tab: BrowserTab) -> List<Text> { tab.texts(css("blockquote, .quote .memo")) }

pub fn quotes_of(tab: BrowserTab, theme: Str) -> List<Text> {
  pick_theme(tab, theme)
  quotes(tab)
}

// The press is on a whole pixel. From half of one, Chromium sometimes selects nothing, on any page.
pub fn drag(tab: BrowserTab, from: Str, from_x: F64, to: Str, to_x: F64) {
  left = tab.bounding_box(from).x
  tab.point_at(from, from_x + left.floor() - left, 8.0)
  tab.pointer_down()
  tab.point_at(to, to_x, 8.0)
  tab.pointer_up()
  wait(1s)
}

// Drags from the middle of one word of the transcript to the middle of another.
pub fn select_words(tab: BrowserTab, first: Str, last: Str) {
  ((from, from_x), (to, to_x)) = (middle_of(tab, first), middle_of(tab, last))
  drag(tab, from, from_x, to, to_x)
}

// The word's run has to fit on one line.
fn middle_of(tab: BrowserTab, word: Str) -> (Text, F64) {
  for text in tab.texts(css(".run")) {
    offset = text.find_bytes(word) else continue
    run = css(".run", text: text)
    return (run, tab.bounding_box(run).width * F64(offset * 2 + word.size) / F64(text.size * 2))
  }

  panic("nobody said that")
}
