import csv
import test_tabs { BrowserTab }
import ../browsing { open_small_study, open_study, pick_theme }
import ../rules/fixture { homes_study, paste, tag }
import ../rules/study { Study }

with test_tabs

test "an exported theme has its quotes, without the question that one of them spans" {
  tab = open_small_study(screen: "themes")
  pick_theme(tab, "Sleep")
  tab.click("Export")
  tab.click("Download quotes as Markdown")
  expect tab.downloads()[0].name == "Sleep.md"
  expect tab.downloads()[0].text() == """
    # Worries

    ## Sleep

    Raised by 2 of 3 participants.

    > keep me awake. […] No. I nap at the café.
    >
    > — Ana (Ana at home)

    > I sleep well.
    >
    > — Bo (Bo by phone)

    """
}

test "a parent's spreadsheet has its children's quotes and their memos" {
  tab = open_small_study(screen: "themes")
  tab.click("Export")
  tab.click("Download quotes as CSV")
  expect csv.rows(tab.downloads()[0].text(), ',').map(row => row.join("|")) == [
    "Participant|Interview|Quote|Codes|Memo",
    "Ana|Ana at home|The rent is high|Money › Rent|Said with a sigh",
    "Ana|Ana at home|the bills keep me awake.|Money › Bills|",
    "Bo|Bo by phone|My landlord wants more.|Money › Rent|",
  ]
}

test "copied quotes keep their memos, their paragraphs and the transcriber's marks" {
  var study = Study("Marks")
  di = paste(edit study, "Di", "I: Well?\nDi: Fine <laughs>\n\nNot *fine*")
  tag(edit study, di, "Fine", "*fine*", "Irony", memo: "Dry")
  tab = open_study(study, screen: "themes")
  tab.click("Export")
  tab.click("Copy quotes")
  expect (try tab.copied()).ends_with(
    "> Fine \\<laughs>\n>\n> Not \\*fine\\*\n>\n> — Di (Di)\n\n*Memo:* Dry\n"
  )
}

test "a memo can't pass for a quote in Markdown, or swallow the quotes after it" {
  var study = Study("Marks")
  di = paste(edit study, "Di", "I: How cold?\nDi: - 5 or so.")
  tag(edit study, di, "- 5", "so.", "Cold", memo: "I asked\n> How cold?\n~~~")
  expect report.markdown(study, study.codebook.outline()).lines()[6..].map(line => "{line.trim()}")
    == [`> \- 5 or so.`, ">", "> — Di (Di)", "", "*Memo:* I asked", `\> How cold?`, `\~\~\~`]
}

// The Markdown, the spreadsheet's rows and the copied text.
fn exports(tab: BrowserTab, menu: Str) -> List<Text> {
  for item in ["Download quotes as Markdown", "Download quotes as CSV", "Copy quotes"] {
    tab.click(menu)
    tab.click(item)
  }

  files = tab.downloads().reversed()
  rows = csv.rows(files[0].text(), ',').map(row => row.join("|"))
  [files[1].text(), rows.join("\n"), tab.copied() else "nothing was copied"]
}

fn rent_exports(words: Str) -> List<Text> {
  markdown = """
    # Homes

    ## Rent

    Raised by 1 of 1 participant.

    > {words}
    >
    > — Ana (Visit)

    *Memo:* Firm

    """
  [markdown, "Participant|Interview|Quote|Codes|Memo\nAna|Visit|{words}|Rent|Firm", markdown]
}

test "a theme's exports have context while the switch is on, and the study's never do" {
  tab = open_study(homes_study(), screen: "themes")
  tab.click("With context")
  expect exports(tab, "Export")
    == rent_exports("The flat is damp. The rent is high, and it keeps rising. I work Sundays now.")
  expect exports(tab, "Study menu") == rent_exports("it keeps rising.")
  tab.click("With context")
  expect exports(tab, "Export") == rent_exports("it keeps rising.")
}

test "exported context is plain text, keeps its paragraphs, and has none of the question" {
  var study = Study("Marks")
  di = paste(edit study, "Di", "I: How cold?\nDi: - 5 <laughs>\n\nVery cold\nI: Really?\nDi: Yes.")
  tag(edit study, di, "Very", "Very", "Cold")
  tab = open_study(study, screen: "themes")
  tab.click("With context")
  exported = exports(tab, "Export")
  expect exported[0].ends_with("\n\n> \\- 5 \\<laughs>\n>\n> Very cold\n>\n> — Di (Di)\n")
  expect exported[1].ends_with("\nDi|Di|'- 5 <laughs>\nVery cold|Cold|")
}
