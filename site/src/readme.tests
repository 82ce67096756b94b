// Follows the example in README.md, taking its transcript and its answers from that file.
import test_tabs { css, open_tab }
import ./browsing { give_code, pick_theme, select_words }

const readme: Str = embed "../../README.md"

// The indented block that starts with this line, without its indent.
fn block(first: Str) -> Text {
  lines_from("    {first}", line => line.is_empty() or line.starts_with("    "))
    .map(line => "{line.trim_prefix("    ")}")
    .join("\n")
}

// The cells of each row of the table that has this first heading.
fn rows(heading: Str) -> List<List<Text>> {
  table = lines_from("| {heading} |", line => line.starts_with("|"))
  table[2..].map(line => line[1..line.size - 1].split('|').list().map(cell => "{cell.trim()}"))
}

fn lines_from(start: Str, belongs: fn(Str) -> Bool) -> List<Text> {
  lines = readme.lines().map(line => "{line}")
  rest = lines[lines.find_where(line => line.starts_with(start)) else panic("README.md lacks it")..]
  rest[..rest.find_where(line => not belongs(line)) else rest.size]
}

test "the example runs as shown" with test_tabs {
  set_time_limit(2m)
  tab = open_tab("/")
  tab.resize(1600, 900)
  tab.click("Start your own study")
  tab.type("Title", "Worries")
  for control in ["Start study", "Paste a transcript"] { tab.click(control) }
  tab.type("Title", "Visit")
  tab.paste(css("textarea"), block("Sam: What worries you most?"))
  tab.click("Add interview")
  for row in rows("Select from") {
    select_words(tab, row[0].cut(' ').0, row[1])
    lit = tab.texts(css(".run.lit")).join(" ")
    expect lit.starts_with(row[0]) and lit.ends_with(row[1])
    give_code(tab, row[2])
    tab.click("Done")
  }

  tab.click("Participants")
  expect tab.texts(css("thead th")) == ["Theme", "People", "Quotes", "Ana", "Bo"]
  expect tab.texts(css("tbody tr:has(.theme-cell)")) == rows("Theme").map(row => row.join(" "))
  tab.click("Overlaps")
  expect tab.is_visible("Bills with Sleep: 1")
  expect tab.texts(css(".stripe .stripe")) == ["keep me awake."]
  tab.click("Themes")
  pick_theme(tab, "Money")
  for control in ["Export", "Download quotes as Markdown"] { tab.click(control) }
  expect tab.downloads()[0].text() == block("# Worries")
}
