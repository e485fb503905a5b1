// Keeps notices and the selection's panel off the reply or bus that was just clicked, so that a
// second click in the same place reaches it. steady_grid.stet keeps the row itself from moving.
import browser
import ./dom { closest, style_page, wait_for_new_width }

// Where the reply or bus that was just clicked is, in the window.
var clicked: DOMRect? = none

// This lasts until the calling task stops. Its listeners come before any that make a change.
pub fn follow_clicks() {
  on_exit(() => start_over())
  window.on_click(
    click => keep_clear_of(closest(click, ".guest-grid td:has(> button)")),
    capture: true,
  )
  window.on_keydown(_ => keep_clear_of(none), capture: true)
  MutationObserver(_ => move_notices())
    .observe(document.document_element, child_list: true, character_data: true, subtree: true)

  loop {
    await wait_for_new_width()
    start_over()
  }
}

// selection.css stops the panel from growing past --clicked-bottom.
fn keep_clear_of(cell: Element?) {
  @clicked = cell?.get_bounding_client_rect()
  style_page("--clicked-bottom", "{@clicked?.bottom else 0.0}px")
}

// Notices that would cover the click go above it, or if it's near the top, between it and the
// selection's panel. They stay there until they've all gone. style.css has their other places.
fn move_notices() {
  piles = document.query_selector_all(".toasts:has(.toast), #notices:has(p)")
  if piles.is_empty() { put_notices_back() }
  cell = @clicked else return
  if not piles.any(pile => overlap(cell, pile.get_bounding_client_rect())) { return }
  (top, room) = if cell.top > 0.3 * F64(window.inner_height) {
    ("1rem", "min(45dvh, {cell.top}px - 1.5rem)")
  } else {
    ("calc({cell.bottom}px + 0.5rem)", "calc(60dvh - {cell.bottom}px - 0.5rem)")
  }

  style_page("--notices-top", top)
  style_page("--notices-room", room)
  document.document_element.class_list.add("notices-moved")
}

fn put_notices_back() { document.document_element.class_list.remove("notices-moved") }

fn start_over() {
  keep_clear_of(none)
  put_notices_back()
}

fn overlap(a: DOMRect, b: DOMRect) -> Bool {
  a.left < b.right and b.left < a.right and a.top < b.bottom and b.top < a.bottom
}
