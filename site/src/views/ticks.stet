// Which households are ticked. The grid's table has the boxes, but forgets them whenever the search
// or a filter changes, so the ticks are kept here.
import ./shown_rows

// What the list is narrowed by, and the households that are shown.
data Narrowing { search: Text, filter: Text, ids: Set<Int> }

live narrowing = Narrowing {
  search: shown_rows.drawn_table.shown_query.search,
  filter: shown_rows.drawn_table.shown_query.filter,
  ids: Set.of(shown_rows.ids),
}

var kept_ids = Set<Int>()
var boxes_are_for: Narrowing? = none

// The ticked households that are still in the plan.
pub live ids = Set.of(shown_rows.all_ids.filter(id => @kept_ids.has(id)))

pub live hidden_count =
  shown_rows.all_ids.count(id => @kept_ids.has(id) and not @narrowing.ids.has(id))

pub fn clear() {
  @kept_ids = Set()
  shown_rows.drawn_table.clear_selection()
}

// A household that has left the plan loses its tick.
task follow_the_boxes {
  restart on @narrowing, shown_rows.drawn_table.selected, @ids

  if @boxes_are_for != @narrowing { restore_boxes() }
  @kept_ids = Set.of(shown_rows.all_ids.filter(id => is_ticked_now(id)))
}

// A row that's shown is ticked if its box is, and any other stays as it was.
fn is_ticked_now(id: Int) -> Bool {
  if @narrowing.ids.has(id) {
    shown_rows.drawn_table.selected.has("{id}")
  } else {
    @kept_ids.has(id)
  }
}

// This ticks them all at once, as the heading's box would if only they were shown.
fn restore_boxes() {
  positions = shown_rows.drawn_table.positions.filter(at => @kept_ids.has(shown_rows.ids[at]))
  shown_rows.drawn_table.set_shown(positions)
  shown_rows.drawn_table.select_page(true)
  shown_rows.drawn_table.set_shown(none)
  @boxes_are_for = @narrowing
}
