import browser
import widgets/menus
import widgets/toasts
import ../rules/codebook { CodeId }
import ../rules/report
import ../state/desk

// The items of a menu that exports these themes' quotes, in files called `name`.
pub view ExportItems(themes: [CodeId], name: Str, with_context: Bool = false) {
  fn markdown() -> Text {
    report.markdown(desk.current, themes, with_context: with_context)
  }

  fn spreadsheet() -> Text {
    report.quotes_csv(desk.current, themes, with_context: with_context)
  }

  <menus.MenuItem on.click={download("{name}.md", markdown())}>
    "Download quotes as Markdown"
  </menus.MenuItem>
  <menus.MenuItem on.click={download("{name}.csv", spreadsheet())}>
    "Download quotes as CSV"
  </menus.MenuItem>
  <menus.MenuItem on.click={copy_text(markdown())}>"Copy quotes"</menus.MenuItem>
}

pub fn download(name: Str, text: Str) { Files.download(File([text], name)) }

pub action copy_text(text: Text) {
  restart if running

  if await Clipboard.write(text) {
    toasts.show("Copied.", kind: :success)
  } else {
    toasts.show("This browser wouldn’t copy that.", kind: :error)
  }
}
