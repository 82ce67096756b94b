import test_tabs { BrowserTab, css, open_tab, role, wait }
import ../browsing { add_code, open_small_study, tree_rows }

with test_tabs

const file_input = "input[type=file]"

test "the sample gives way to an empty study, which stays after a reload" {
  tab = open_tab("/")
  tab.click("Start your own study")
  tab.type("Title", "Commuters")
  tab.press("enter")
  tab.reload()
  expect tab.is_visible("Commuters") and tab.is_visible("Start with an interview")
  expect not tab.is_visible("Start your own study")
}

test "a backup opens in another browser, where a wrong file changes nothing" {
  tab = open_small_study()
  tab.click("Study menu")
  tab.click("Download a backup")
  other = open_tab("/", browser: "laptop")
  other.add_file("notes.json", "application/json", "[]".bytes)
  other.add_file("Worries.json", "application/json", tab.downloads()[0].body)
  other.click("Start your own study")
  other.type(css(file_input), "notes.json")
  expect other.has_text(css(".alert"), "isn’t a backup") and other.count(css(".interviews li")) == 6
  other.type(css(file_input), "Worries.json")
  expect tree_rows(other) == tree_rows(tab)
}

test "the whole study's export has every theme, under its new title" {
  tab = open_small_study()
  tab.click("Study menu")
  tab.click("Rename study")
  tab.type("Title", "Cares")
  tab.click("Save")
  tab.click("Study menu")
  tab.click("Download quotes as Markdown")
  expect tab.downloads()[0].text().lines().filter(line => line.starts_with("#"))
    == ["# Cares", "## Money", "## Money › Rent", "## Money › Bills", "## Sleep", "## Loneliness"]
}

test "there's a warning before the sample is replaced, once it has her own work in it" {
  tab = open_tab("/?screen=themes")
  tab.click("Start your own study")
  expect not tab.is_visible("Download a backup first")
  tab.click("Cancel")
  tab.click("Add a memo")
  tab.type("Memo 1", "An hour's thinking")
  tab.click("Start your own study")
  expect tab.is_visible("Download a backup first")
}

test "a saved study that can't be read can be downloaded, even after other work is saved" {
  tab = open_tab("/")
  tab.store(:unsent, "study", "damaged")
  tab.reload()
  expect tab.has_text(css(".banner"), "can’t be read")
  tab.click("Download its text")
  add_code(tab, "One")
  tab.reload()
  tab.click("Study menu")
  tab.click("Download the unreadable study")
  expect tab.downloads().map(file => file.text()) == ["damaged", "damaged"]
}

fn download_unreadable(tab: BrowserTab) -> List<Text> {
  // Chromium drops a burst's downloads after the tenth.
  wait(2s)
  earlier = tab.downloads().size
  tab.click("Study menu")
  items = tab.texts(role(:menuitem)).filter(item => item.contains("unreadable"))
  tab.press("escape")
  for item in items {
    tab.click("Study menu")
    tab.click(item)
  }

  tab.downloads()[earlier..].map(file => file.text())
}

test "each unreadable text that the browser holds is offered unchanged, whatever is saved later" {
  set_time_limit(2m)
  tab = open_small_study(screen: "themes")
  expect download_unreadable(tab).is_empty()
  whole = try tab.stored(:unsent, "study")
  damaged: List<Text> = [
    whole.first_bytes(200),
    whole.replace(`"interview":2`, `"interview":99`),
    "\u{feff} café\r\n\u{0}🏠\n",
  ]
  for count, text in damaged {
    tab.store(:unsent, "study", text)
    expect download_unreadable(tab) == damaged[..count + 1]
    for is_full in [true, false] {
      tab.set_storage_full(is_full)
      tab.click("Add a memo")
      expect download_unreadable(tab) == damaged[..count + 1]
    }
  }

  tab.reload()
  expect download_unreadable(tab) == damaged
}
