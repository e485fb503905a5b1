import browser

// Has the browser ask before the page is closed or reloaded, until the calling task stops.
//
// This isn't router.ask_before_leaving, since a page that has the router drops the question about
// opening a backup if no key or pointer has been pressed yet.
pub fn ask_first() {
  window.on_beforeunload(event => event.prevent_default())
  await sleep(forever)
}
