// Writes themes and their quotes as files for other programs.
import csv
import ./codebook { CodeId }
import ./context
import ./evidence { Excerpt, Quote }
import ./study { Study }
import ./tally { Tally }

const decimal_digits = ascii_set("0123456789")

pub fn markdown(study: Study, themes: [CodeId], with_context: Bool = false) -> Text {
  excerpts = evidence.excerpts(study)
  var blocks: List<Text> = ["# {escape(study.title)}"]
  for theme in themes {
    blocks.append(theme_blocks(study, excerpts, theme, with_context))
  }

  blocks.join("\n\n") + "\n"
}

fn theme_blocks(
  study: Study,
  excerpts: [Excerpt],
  theme: CodeId,
  with_context: Bool,
) -> List<Text> {
  everyone = study.participants().size.with_noun("participant", "participants")
  var blocks: List<Text> = [
    "## {escape(study.codebook.path(theme))}",
    "Raised by {evidence.participants(excerpts, theme).size} of {everyone}.",
  ]
  for memo in study.codebook.codes[theme].memos {
    if not memo.text.is_blank() { blocks.push(memo_block(memo.text)) }
  }

  for quote in evidence.quotes_for(excerpts, theme) {
    blocks.push(quote_block(study, as_exported(study, quote, with_context)))
    memo = study.codings[quote.passage].memo
    if not memo.is_empty() { blocks.push(memo_block(memo)) }
  }

  blocks
}

fn as_exported(study: Study, quote: Quote, with_context: Bool) -> Quote {
  if with_context { context.widened(study, quote) } else { quote }
}

// Two spaces keep a line break.
fn memo_block(text: Str) -> Text {
  "*Memo:* " + text.trim().lines().map(line => escape_line(line)).join("  \n")
}

fn quote_block(study: Study, quote: Quote) -> Text {
  source = study.interviews[quote.passage.interview].title
  lines = "{quote.text}\n— {quote.participant} ({source})"
  lines.lines().map(line => "> {escape_line(line)}").join("\n>\n")
}

// Transcribers write things like <laughs> and *sighs*, which Markdown would hide or restyle.
fn escape(text: Str) -> Text {
  var escaped: Text = text
  for mark in ["\\", "<", "*", "_", "`", "#", "~"] { escaped = escaped.replace(mark, "\\{mark}") }
  if text.has(';') { escaped = escaped.replace("&", "\\&") }
  escaped.replace("](", "]\\(").replace("]:", "]\\:")
}

// At the start of a line, other marks would make a quote, a list, a heading or a table.
fn escape_line(line: Str) -> Text {
  escaped = escape(line.trim())
  digits = escaped.skip(0, decimal_digits)
  (number, rest) = (escaped[..digits], escaped[digits..])
  starts_block = if number.is_empty() {
    rest.bytes.first() is some('>' | '-' | '+' | '=' | '|')
  } else {
    rest.cut(' ').0 is "." | ")"
  }

  if starts_block { "{number}\\{rest}" } else { escaped }
}

// Has one row for each quote, even if it belongs to several of the themes.
pub fn quotes_csv(study: Study, themes: [CodeId], with_context: Bool = false) -> Text {
  wanted = Set.of(themes)
  var rows: List<List<Text>> = [["Participant", "Interview", "Quote", "Codes", "Memo"]]
  for quote in evidence.quotes(evidence.excerpts(study).filter(it => it.themes.has_any(wanted))) {
    coding = study.codings[quote.passage]
    source = study.interviews[quote.passage.interview].title
    codes = coding.codes.map(id => study.codebook.path(id)).join("; ")
    words = as_exported(study, quote, with_context).text
    rows.push([quote.participant, source, words, codes, coding.memo])
  }

  spreadsheet(rows)
}

pub fn counts_csv(study: Study) -> Text {
  (excerpts, names) = (evidence.excerpts(study), study.participants())
  headings: List<Text> = ["Theme", "People", "Quotes"]
  var rows: List<List<Text>> = [headings + names]
  for theme in study.codebook.outline() {
    counted = Tally(excerpts, theme)
    totals: List<Text> = [study.codebook.path(theme), "{counted.participants}", "{counted.quotes}"]
    rows.push(totals + names.map(name => "{counted.quotes_from(name)}"))
  }

  spreadsheet(rows)
}

// Excel needs the byte order mark to read the file as UTF-8.
fn spreadsheet(rows: [List<Text>]) -> Text {
  var writer = csv.Writer.for_people(',')
  for row in rows { writer.write_row(row) }
  "\u{feff}{writer.take_text()}"
}
