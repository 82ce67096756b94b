import browser

// Has the browser ask before the tab is closed or reloaded, for as long as the calling task runs.
// Unlike `router.ask_before_leaving`, it leaves Back alone, so it suits work that outlasts a
// screen.
pub fn ask_before_closing() {
  window.on_beforeunload(event => event.prevent_default())
  loop { await sleep(24h) }
}
