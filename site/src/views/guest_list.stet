// The Guests tab.
import icons { Icon }
import extra/data_table
import ../rules/guests { Household }
import ../rules/row_order
import ../wedding
import ./guest_grid { GuestGrid }
import ./guest_rows { Row }
import ./household_form { HouseholdForm }
import ./paste_form { PasteForm }
import ./seating_plan { SeatingPanel }
import ./selection { SelectionPanel }
import ./shown_columns { EventChooser }

live rows =
  wedding.current.households.map(household => Row(household, wedding.assumed.saving([household])))

var query = data_table.Query {}

// This table searches, filters and sorts. It isn't drawn, since each change could move its rows.
live finder = data_table.table(
  @rows,
  row => "{row.id}",
  shown_columns.columns,
  @query,
  is_paged: false,
  on.query: filter_by(value),
)

// The rows that were shown when the grid was last changed. They keep their places until the query
// changes.
var held_ids = List<Int>()

live ids = @rows.map(row => row.id)
live position_of = Map.of(List.filled_by(@ids.size, at => at), at => (@ids[at], at))

live shown_positions = row_order.around(@held_ids, @finder.positions.map(at => @ids[at]))
  .filter_map(id => @position_of.get(id))

live shown_rows = @shown_positions.map(at => @rows[at])

fn hold_rows() { @held_ids = @shown_rows.map(row => row.id) }

// The drawn table goes back to its top, and then calls `show`.
fn filter_by(next: data_table.Query) { @list.show(next) }

fn show(next: data_table.Query) {
  @query = next
  @held_ids = []
}

// The table that's drawn takes its rows as they're given, as it would a server's. It's outside the
// view, so that the selection lasts through a visit to another tab.
live list = data_table.table(
  @shown_rows,
  row => "{row.id}",
  shown_columns.columns,
  @query,
  is_paged: false,
  selectable: true,
  server_total: @shown_rows.size,
  server_sorts: shown_columns.columns.size,
  on.query: show(value),
)

// What the list is narrowed by, and the households that are shown.
data Narrowing { search: Text, filter: Text, ids: Set<Int> }

live narrowing = Narrowing {
  search: @list.shown_query.search,
  filter: @list.shown_query.filter,
  ids: Set.of(@shown_rows.map(row => row.id)),
}

// The table forgets its boxes when it's narrowed anew, so the ticks are kept here.
var ticks = Set<Int>()
var boxes_are_for: Narrowing? = none

live selected_ids = Set.of(@rows.map(row => row.id).filter(id => @ticks.has(id)))
live hidden_ticks = @rows.count(row => @ticks.has(row.id) and not @narrowing.ids.has(row.id))

// A row that's shown is ticked if its box is, and any other stays as it was. One that has left the
// plan loses its tick.
task keep_ticks {
  restart on @narrowing, @list.selected, @selected_ids

  if @boxes_are_for != @narrowing { restore_boxes() }
  @ticks = Set.of(@rows
    .map(row => row.id)
    .filter(id => if @narrowing.ids.has(id) { @list.selected.has("{id}") } else { @ticks.has(id) }))
}

// This ticks them all at once, as the heading's box would if only they were shown.
fn restore_boxes() {
  @list.set_shown(@list.positions.filter(at => @ticks.has(@shown_rows[at].id)))
  @list.select_page(true)
  @list.set_shown(none)
  @boxes_are_for = @narrowing
}

fn clear_ticks() {
  @ticks = Set()
  @list.clear_selection()
}

pub view GuestList() {
  var is_adding = false
  var is_pasting = false
  var editing: Household? = none

  <div class="with-panel">
    <section class="sheet" aria-label="Households">
      <div class="sheet-bar">
        <data_table.Search table={@list}/>
        <data_table.Filter table={@finder} field="group"/>
        <data_table.Filter table={@finder} field="progress"/>
        <button class="ghost end" on.click={@is_pasting = true}>
          <Icon name={icons.clipboard_paste}/>"Paste a list"
        </button>
        <button class="primary" on.click={@is_adding = true}>
          <Icon name={icons.plus}/>"Add household"
        </button>
      </div>
      if shown_columns.is_phone { <EventChooser/> }
      <GuestGrid
        table={@list}
        has_all_columns={shown_columns.has_all}
        on.before_change={hold_rows()}
      />
      <p class="sheet-hint">
        "Click a cell and type. Click a reply to change it. Tick households to see what they add."
      </p>
    </section>
    if @selected_ids.size > 0 {
      <SelectionPanel
        ids={@selected_ids}
        hidden_count={@hidden_ticks}
        on.clear={clear_ticks()}
        on.edit={@editing = value}
      />
    } else {
      <SeatingPanel/>
    }
  </div>
  if @is_pasting { <PasteForm on.close={@is_pasting = false}/> }
  if @is_adding {
    <HouseholdForm key="new" first={none} on.close={@is_adding = false}/>
  }
  if @editing is some(household) {
    <HouseholdForm key={household.id} first={household} on.close={@editing = none}/>
  }
}
