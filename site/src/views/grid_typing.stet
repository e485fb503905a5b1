// What the keys do in the guest list's cells, where that isn't what the grid would do by itself.
import browser
import extra/data_table
import extra/data_table { FilterOption }
import extra/data_table/cells { Cell, Move }
import extra/data_table/grid { Editing }
import ./guest_rows { Row }

// Whether the cell that's being edited was begun by typing, and not opened.
var is_typed_over = false

// Whether a reply or a bus is being typed. That takes a text field, since a select would pick a
// choice for each letter, and end on No for "Unknown".
var is_spelled = false

pub view CellEditor(cursor: grid.cursor<Row>, editing: Editing<Row>) {
  live options = if @is_spelled { [] } else { choices(editing) }

  <grid.Editor cursor={cursor} editing={Editing { ..editing, options: @options }}/>
}

// Each value once, under its first label.
fn choices(editing: Editing<Row>) -> List<FilterOption> {
  editing.options.filter(
    option => editing.options.first_where(it => it.value == option.value) == option
  )
}

// `frame` is an element round the grid. These listeners come before the grid's own.
pub fn listen(frame: HTMLElement, table: data_table.table<Row>, cursor: grid.cursor<Row>) {
  frame.on_dblclick(_ => note_start(cursor, false), capture: true)
  frame.on_keydown(press => {
    if press.is_composing or frame.query_selector("thead :focus") is not none { return }
    note_start(cursor, press.key is not "Enter" | "F2")
    if take_key(table, cursor, press) {
      press.prevent_default()
      press.stop_propagation()
    }
  }, capture: true)
}

// Returns false for a key that's left to the grid.
fn take_key(table: data_table.table<Row>, cursor: grid.cursor<Row>, press: KeyboardEvent) -> Bool {
  if is_letter(press) and not @is_spelled and is_at_choice(table, cursor) {
    start_word(cursor, press.key)
    return true
  }

  editing = cursor.editing else return false
  move = arrow_for(press.key) else return false
  if @is_typed_over {
    keep_and_move(table, cursor, move)
  } else if @is_spelled and choice_beside(editing, move) is some(value) {
    @is_spelled = false
    cursor.set_text(value)
    Window.focus(cursor.editor_id)
  } else {
    return false
  }

  true
}

fn note_start(cursor: grid.cursor<Row>, is_typing: Bool) {
  if cursor.editing is none { (@is_typed_over, @is_spelled) = (is_typing, false) }
}

table arrow_for(key: Str) -> Move? {
  "ArrowUp"    => :up
  "ArrowDown"  => :down
  "ArrowLeft"  => :back
  "ArrowRight" => :forward
  else         => none
}

// Space ticks a row. Ctrl and Alt together are AltGr, which some keyboards type with.
fn is_letter(press: KeyboardEvent) -> Bool {
  press.key.char_count() == 1
    and press.key != " "
    and press.ctrl_key == press.alt_key
    and not press.meta_key
}

fn is_at_choice(table: data_table.table<Row>, cursor: grid.cursor<Row>) -> Bool {
  cursor.cell is some(cell) and not table.visible_columns[cell.column].options.is_empty()
}

fn keep_and_move(table: data_table.table<Row>, cursor: grid.cursor<Row>, move: Move) {
  if not cursor.keep() { return }
  document.query_selector("[role=grid]")?.focus(prevent_scroll: true)
  start = cursor.cell else return
  last = Cell { line: cursor.lines.size - 1, column: table.visible_columns.size - 1 }
  cursor.go_to(start.after(move, last, 1))
}

fn start_word(cursor: grid.cursor<Row>, letter: Str) {
  if cursor.editing is none and not cursor.begin() { return }
  @is_spelled = true
  cursor.set_text(letter)
  Window.focus(cursor.editor_id)
}

// Where an arrow would take the select, from the choice that's been typed.
fn choice_beside(editing: Editing<Row>, move: Move) -> Text? {
  typed = try editing.options.first_where(it => it.label.equals_no_case_ascii(editing.text))
  values = choices(editing).map(it => it.value)
  at = try values.find(typed.value)
  values.get(if move is :up | :back { at - 1 } else { at + 1 }) else typed.value
}
