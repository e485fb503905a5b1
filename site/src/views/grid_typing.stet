// What the keys do in the guest list's cells, where that isn't what the grid would do by itself.
import browser
import extra/data_table
import extra/data_table { FilterOption }
import extra/data_table/cells { Cell, Move }
import extra/data_table/grid { Editing }
import ./guest_rows { Row }
import ./steady_grid

// How a cell is being edited. It's either typed over, or opened by Enter, F2 or a double click.
//
// A reply or a bus opens as a select. Typing in one makes it a word, in a text field, since a
// select would pick a choice for each letter, and end on No for "Unknown".
table Mode    | is_word: Bool {
  typed_over  | false
  typed_word  | true
  opened      | false
  opened_word | true
}

// Only `listen` sets this.
var mode = Mode.opened

pub view CellEditor(cursor: grid.cursor<Row>, editing: Editing<Row>) {
  live options = if @mode.is_word { [] } else { choices(editing) }

  <grid.Editor cursor={cursor} editing={Editing { ..editing, options: @options }}/>
}

// Each value once, under its first label.
fn choices(editing: Editing<Row>) -> List<FilterOption> {
  editing.options.filter(
    option => editing.options.first_where(it => it.value == option.value) == option
  )
}

// `frame` is an element round the grid. These listeners come before the grid's own.
pub fn listen(frame: HTMLElement, table: data_table.table<Row>, cursor: grid.cursor<Row>) {
  frame.on_dblclick(_ => if cursor.editing is none { @mode = :opened }, capture: true)
  frame.on_keydown(press => {
    if press.is_composing or frame.query_selector("thead :focus") is not none { return }
    if cursor.editing is none { @mode = mode_begun_by(press.key) }
    @mode = take_key(table, cursor, @mode, press) else return
    press.prevent_default()
    press.stop_propagation()
  }, capture: true)
}

table mode_begun_by(key: Str) -> Mode {
  "Enter" or "F2" => :opened
  else            => :typed_over
}

// Returns the mode that follows the key, or none if the key is left to the grid.
fn take_key(
  table: data_table.table<Row>,
  cursor: grid.cursor<Row>,
  before: Mode,
  press: KeyboardEvent,
) -> Mode? {
  if types_a_character(press) and not before.is_word and is_at_choice(table, cursor) {
    if cursor.editing is none and not cursor.begin() { return before }
    put_in_editor(cursor, press.key)
    return if before == :opened { :opened_word } else { :typed_word }
  }

  editing = try cursor.editing
  move = try arrow_for(press.key)
  match before {
    :typed_over | :typed_word => {
      keep_and_move(table, cursor, move)
      before
    }
    :opened_word => {
      put_in_editor(cursor, try choice_beside(editing, move))
      :opened
    }
    :opened => none  // The field moves its own caret, and the select its own choice.
  }
}

table arrow_for(key: Str) -> Move? {
  "ArrowUp"    => :up
  "ArrowDown"  => :down
  "ArrowLeft"  => :back
  "ArrowRight" => :forward
  else         => none
}

// Space ticks a row. Ctrl and Alt together are AltGr, which some keyboards type with.
fn types_a_character(press: KeyboardEvent) -> Bool {
  press.key.char_count() == 1
    and press.key != " "
    and press.ctrl_key == press.alt_key
    and not press.meta_key
}

fn is_at_choice(table: data_table.table<Row>, cursor: grid.cursor<Row>) -> Bool {
  cursor.cell is some(cell) and not table.visible_columns[cell.column].options.is_empty()
}

fn keep_and_move(table: data_table.table<Row>, cursor: grid.cursor<Row>, move: Move) {
  if not cursor.keep() { return }
  steady_grid.focus_in_place()
  start = cursor.cell else return
  last = Cell { line: cursor.lines.size - 1, column: table.visible_columns.size - 1 }
  cursor.go_to(start.after(move, last, 1))
}

// The editor takes the focus again, since it's about to change between a select and a text field.
fn put_in_editor(cursor: grid.cursor<Row>, text: Str) {
  cursor.set_text(text)
  Window.focus(cursor.editor_id)
}

// Where an arrow would take the select, from the choice that's been typed.
fn choice_beside(editing: Editing<Row>, move: Move) -> Text? {
  typed = try editing.options.first_where(it => it.label.equals_no_case_ascii(editing.text))
  values = choices(editing).map(it => it.value)
  at = try values.find(typed.value)
  values.get(if move is :up | :back { at - 1 } else { at + 1 }) else typed.value
}
