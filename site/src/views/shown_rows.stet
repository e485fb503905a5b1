// Which of the guest list's rows are shown, and in what order. They follow the search, the filters
// and the sort, except that a change in the grid moves none of them.
//
// A data table would move its rows at each change, so there are two. Both are outside any view, so
// that they last through a visit to another tab.
import extra/data_table { Query }
import ../rules/row_order
import ../wedding
import ./guest_rows { Row }
import ./shown_columns

live all_rows =
  wedding.current.households.map(household => Row(household, wedding.assumed.saving([household])))

pub live all_ids = @all_rows.map(row => row.id)

var query = Query {}

// The rows that were shown when the grid was last changed. They keep their places until the query
// changes.
var held_ids = List<Int>()

// This one has every row, and works out which of them match the query, and in what order. Only its
// filters are drawn.
pub live matching_table = data_table.table(
  @all_rows,
  row => "{row.id}",
  shown_columns.columns,
  @query,
  is_paged: false,
  on.query: pass_to_drawn_table(value),
)

live position_of = Map.of(List.filled_by(@all_ids.size, at => at), at => (@all_ids[at], at))

live positions = row_order.around(@held_ids, @matching_table.positions.map(at => @all_ids[at]))
  .filter_map(id => @position_of.get(id))

live rows = @positions.map(at => @all_rows[at])
pub live ids = @positions.map(at => @all_ids[at])

// This one is the grid's. It has just the rows to show, and leaves them in the order that they're
// given, as it would a server's.
pub live drawn_table = data_table.table(
  @rows,
  row => "{row.id}",
  shown_columns.columns,
  @query,
  is_paged: false,
  selectable: true,
  server_total: @rows.size,
  server_sorts: shown_columns.columns.size,
  on.query: change_query(value),
)

// This has to come just before each change in the grid.
pub fn hold_in_place() { @held_ids = @ids }

// It scrolls back to its first row, and then calls `change_query`.
fn pass_to_drawn_table(next: Query) { @drawn_table.show(next) }

fn change_query(next: Query) {
  @query = next
  @held_ids = []
}
