// Keeps the guest list still, so that a second click in the same place reaches the same household.
// It would move when what's above it changes height, or when it's focused or pressed.
import browser
import extra/data_table/grid
import ./dom { closest, style_page, wait_for_new_width }
import ./guest_rows { Row }

const scroller = ".steady-frame .data-table"

// How far down the page the grid is. It's none unless the last press or key was in the grid.
var held_top: F64? = none

// What style.css adds to the page's top padding. It makes up what scrolling can't: part of a pixel,
// or more than the page has been scrolled.
var gap = 0.0

// How far down the window the grid is, and how far it's scrolled.
data Position { top: F64, scroll_left: F64, scroll_top: F64 }

var before_press: Position? = none

// This goes round the grid.
pub view SteadyFrame(cursor: grid.cursor<Row>, children: view()) {
  task hold_still {
    on_exit(() => start_over())
    make_up_for_changes_above()
    take_back_scrolls_at_presses()
    loop {
      await wait_for_new_width()
      start_over()
    }
  }

  // The grid takes the focus back after an edit, and this gets there first.
  task focus_after_editing {
    run while cursor.editing is not none

    on_exit(() => if has_focus() { focus_in_place() })
    await sleep(forever)
  }

  <div
    class="steady-frame"
    // A press gives the grid the focus, and this gets there first too.
    on.mount={element.on_pointerdown(_ => if not has_focus() { focus_in_place() }, capture: true)}
    // After a tap the grid would go on dragging, and the next touch would scroll it.
    on.mouseup={cursor.end_drag()}
  >
    children()
  </div>
}

// Any other way of giving the grid the focus scrolls the page to show all of it.
pub fn focus_in_place() {
  document.query_selector("[role=grid]")?.focus(prevent_scroll: true)
}

fn has_focus() -> Bool {
  document.query_selector("[role=grid]:focus-within") is not none
}

// The press and the key are heard ahead of any listener that makes a change.
fn make_up_for_changes_above() {
  window.on_pointerdown(press => hold_if_in_grid(press), capture: true)
  window.on_keydown(press => hold_if_in_grid(press), capture: true)
  MutationObserver(_ => {
    if @held_top is some(top) { put_grid_at(top - window.scroll_y) }
  }).observe(document.document_element, child_list: true, character_data: true, subtree: true)
}

// The grid scrolls a half-hidden cell into view as it's pressed, between these two listeners.
fn take_back_scrolls_at_presses() {
  window.on_mousedown(press => {
    @before_press = if closest(press, ".steady-frame td") is none { none } else { position() }
  }, capture: true)

  window.on_mousedown(_ => if @before_press is some(before) { restore(before) })
}

fn hold_if_in_grid(input: Event) {
  @held_top = if closest(input, ".steady-frame") is none { none } else { top_in_page() }

  // The browser's own anchoring would make up for some moves a second time.
  style_page("overflow-anchor", if @held_top is none { none } else { "none" })
  if @held_top is not none { make_room(window.scroll_y) }
}

fn position() -> Position? {
  document.query_selector(scroller).map(box => Position {
    top: box.get_bounding_client_rect().top,
    scroll_left: box.scroll_left,
    scroll_top: box.scroll_top,
  })
}

fn top_in_page() -> F64? { position().map(it => it.top + window.scroll_y) }

fn restore(before: Position) {
  document.query_selector(scroller)?.scroll_to(before.scroll_left, before.scroll_top)
  put_grid_at(before.top)
}

// `top` is in the window. It takes a second try if a scroll bar appears, and rewraps a card.
fn put_grid_at(top: F64) {
  for _ in 0..2 {
    moved = (position()?.top else return) - top
    if moved.abs() < 0.01 { return }
    wanted = window.scroll_y + moved - @gap
    scroll = max(wanted.round(), 0.0)
    @gap = scroll - wanted
    style_page("--page-gap", "{@gap}px")
    make_room(scroll)
    window.scroll_to(top: scroll, behavior: :instant)
    @held_top = top_in_page()
  }
}

// Keeps the page long enough to be scrolled this far, even if what's under the grid shrinks.
fn make_room(scroll: F64) { style_page("min-height", "calc(100% + {scroll}px)") }

fn start_over() {
  (@held_top, @gap) = (none, 0.0)
  for property in ["overflow-anchor", "--page-gap", "min-height"] { style_page(property, none) }
}
