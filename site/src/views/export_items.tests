import csv
import test_tabs
import ../browsing { open_small_study, open_study, pick_theme }
import ../rules/fixture { paste, tag }
import ../rules/study { Study }

with test_tabs

test "an exported theme has its quotes, without the question that one of them spans" {
  tab = open_small_study(screen: "themes")
  pick_theme(tab, "Sleep")
  tab.click("Export")
  tab.click("Download quotes as Markdown")
  expect tab.downloads()[0].name == "Sleep.md"
  expect tab.downloads()[0].text() == """
    # Worries

    ## Sleep

    Raised by 2 of 3 participants.

    > keep me awake. […] No. I nap at the café.
    >
    > — Ana (Ana at home)

    > I sleep well.
    >
    > — Bo (Bo by phone)

    """
}

test "a parent's spreadsheet has its children's quotes and their memos" {
  tab = open_small_study(screen: "themes")
  tab.click("Export")
  tab.click("Download quotes as CSV")
  expect csv.rows(tab.downloads()[0].text(), ',').map(row => row.join("|")) == [
    "Participant|Interview|Quote|Codes|Memo",
    "Ana|Ana at home|The rent is high|Money › Rent|Said with a sigh",
    "Ana|Ana at home|the bills keep me awake.|Money › Bills|",
    "Bo|Bo by phone|My landlord wants more.|Money › Rent|",
  ]
}

test "copied quotes keep their memos, their paragraphs and the transcriber's marks" {
  var study = Study("Marks")
  di = paste(edit study, "Di", "I: Well?\nDi: Fine <laughs>\n\nNot *fine*")
  tag(edit study, di, "Fine", "*fine*", "Irony", memo: "Dry")
  tab = open_study(study, screen: "themes")
  tab.click("Export")
  tab.click("Copy quotes")
  expect (try tab.copied()).ends_with(
    "> Fine \\<laughs>\n>\n> Not \\*fine\\*\n>\n> — Di (Di)\n\n*Memo:* Dry\n"
  )
}

test "a memo can't pass for a quote in Markdown, or swallow the quotes after it" {
  var study = Study("Marks")
  di = paste(edit study, "Di", "I: How cold?\nDi: - 5 or so.")
  tag(edit study, di, "- 5", "so.", "Cold", memo: "I asked\n> How cold?\n~~~")
  expect report.markdown(study, study.codebook.outline()).lines()[6..].map(line => "{line.trim()}")
    == [`> \- 5 or so.`, ">", "> — Di (Di)", "", "*Memo:* I asked", `\> How cold?`, `\~\~\~`]
}
