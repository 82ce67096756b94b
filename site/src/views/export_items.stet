import browser
import widgets/menus
import widgets/toasts
import ../rules/codebook { CodeId }
import ../rules/report
import ../state/desk

// The items of a menu that exports these themes' quotes, in files called `name`.
pub view ExportItems(themes: [CodeId], name: Str) {
  <menus.MenuItem on.click={download("{name}.md", report.markdown(desk.current, themes))}>
    "Download quotes as Markdown"
  </menus.MenuItem>
  <menus.MenuItem on.click={download("{name}.csv", report.quotes_csv(desk.current, themes))}>
    "Download quotes as CSV"
  </menus.MenuItem>
  <menus.MenuItem on.click={copy_text(report.markdown(desk.current, themes))}>
    "Copy quotes"
  </menus.MenuItem>
}

pub fn download(name: Str, text: Str) { Files.download(File([text], name)) }

pub action copy_text(text: Text) {
  restart if running

  if await Clipboard.write(text) {
    toasts.show("Copied.", kind: :success)
  } else {
    toasts.show("This browser wouldn’t copy that.", kind: :error)
  }
}
