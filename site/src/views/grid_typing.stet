// What the keys do in the guest list's cells, where that isn't what the grid would do by itself.
import browser
import extra/data_table
import extra/data_table/cells { Cell, Move }
import extra/data_table/grid
import ./guest_rows { Row }

// Whether the cell that's being edited was begun by typing, and not opened.
var is_typed_over = false

// `frame` is an element round the grid. These listeners come before the grid's own.
pub fn listen(frame: HTMLElement, table: data_table.table<Row>, cursor: grid.cursor<Row>) {
  frame.on_dblclick(_ => if cursor.editing is none { @is_typed_over = false }, capture: true)
  frame.on_keydown(press => {
    if press.is_composing { return }
    if cursor.editing is none {
      @is_typed_over = press.key is not "Enter" | "F2"
    } else if @is_typed_over and arrow_for(press.key) is some(move) {
      press.prevent_default()
      press.stop_propagation()
      keep_and_move(table, cursor, move)
    }
  }, capture: true)
}

table arrow_for(key: Str) -> Move? {
  "ArrowUp"    => :up
  "ArrowDown"  => :down
  "ArrowLeft"  => :back
  "ArrowRight" => :forward
  else         => none
}

fn keep_and_move(table: data_table.table<Row>, cursor: grid.cursor<Row>, move: Move) {
  if not cursor.keep() { return }
  document.query_selector("[role=grid]")?.focus(prevent_scroll: true)
  start = cursor.cell else return
  last = Cell { line: cursor.lines.size - 1, column: table.visible_columns.size - 1 }
  cursor.go_to(start.after(move, last, 1))
}
