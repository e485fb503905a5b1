// Keeps the guest list still while the figures round it change, so that a second click in
// the same place reaches the same household.
import browser
import ./dom { closest, style_page, wait_for_new_width }

const scroller = ".guest-grid .data-table"

// How far down the page the grid is. It's none unless the last press or key was in the grid.
var held_top: F64? = none

// What style.css adds to the page's top padding. It makes up what scrolling can't: part of a pixel,
// or more than the page has been scrolled.
var gap = 0.0

// How far down the window the grid is, and how far it's scrolled.
data Position { top: F64, scroll_left: F64, scroll_top: F64 }

var before_press: Position? = none

// This lasts until the calling task stops. Its listeners come before any that make a change.
pub fn hold_still() {
  on_exit(() => start_over())
  window.on_pointerdown(press => follow(press), capture: true)
  window.on_keydown(press => follow(press), capture: true)

  // The grid scrolls a half-hidden cell into view as it's pressed, so that's taken back.
  window.on_mousedown(press => {
    @before_press = if closest(press, ".guest-grid td") is none { none } else { position() }
  }, capture: true)

  window.on_mousedown(_ => if @before_press is some(before) { restore(before) })

  MutationObserver(_ => {
    if @held_top is some(top) { put_grid_at(top - window.scroll_y) }
  }).observe(document.document_element, child_list: true, character_data: true, subtree: true)

  loop {
    await wait_for_new_width()
    start_over()
  }
}

fn follow(input: Event) {
  @held_top = if closest(input, ".guest-grid") is none { none } else { top_in_page() }

  // The browser's own anchoring would make up for some moves a second time.
  style_page("overflow-anchor", if @held_top is none { none } else { "none" })
  if @held_top is not none { make_room(window.scroll_y) }
}

fn position() -> Position? {
  document.query_selector(scroller).map(box => Position {
    top: box.get_bounding_client_rect().top,
    scroll_left: box.scroll_left,
    scroll_top: box.scroll_top,
  })
}

fn top_in_page() -> F64? { position().map(it => it.top + window.scroll_y) }

fn restore(before: Position) {
  document.query_selector(scroller)?.scroll_to(before.scroll_left, before.scroll_top)
  put_grid_at(before.top)
}

// `top` is in the window. It takes a second try if a scroll bar appears, and rewraps a card.
fn put_grid_at(top: F64) {
  for _ in 0..2 {
    moved = (position()?.top else return) - top
    if moved.abs() < 0.01 { return }
    wanted = window.scroll_y + moved - @gap
    scroll = max(wanted.round(), 0.0)
    @gap = scroll - wanted
    style_page("--page-gap", "{@gap}px")
    make_room(scroll)
    window.scroll_to(top: scroll, behavior: :instant)
    @held_top = top_in_page()
  }
}

// Keeps the page long enough to be scrolled this far, even if what's under the grid shrinks.
fn make_room(scroll: F64) { style_page("min-height", "calc(100% + {scroll}px)") }

fn start_over() {
  (@held_top, @gap) = (none, 0.0)
  for property in ["overflow-anchor", "--page-gap", "min-height"] { style_page(property, none) }
}
