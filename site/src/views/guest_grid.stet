// The guest list, as a spreadsheet.
import browser
import icons { Icon }
import extra/data_table
import extra/data_table/grid
import ../leaving
import ../rules/edits { Edit }
import ../rules/guests { Event, Household, Party, Reply }
import ../rules/estimate { added_units }
import ../wedding
import ./clear_of_click
import ./grid_typing
import ./guest_rows { Row }
import ./money { Money }
import ./steady_grid { SteadyFrame }
import ./unit_icon { UnitIcon }

pub view GuestGrid(table: data_table.table<Row>, has_all_columns: Bool, on.before_change) {
  live cursor = grid.cursor(
    table,
    can_edit: (_, field) => field != "adds",
    on.edit: save(value.map(change => Edit {
      seen: change.before.household(),
      typed: change.after.household(),
    })),
  )

  fn save(changes: [Edit<Household>]) {
    on.before_change()
    wedding.edit_households(changes)
  }

  // The page hears this key next, and it may be Undo or Redo.
  fn allow_for_shortcut(key: KeyEvent) {
    if key.ctrl or key.meta { on.before_change() }
  }

  task keep_clear { await clear_of_click.follow_clicks() }

  task guard_typing {
    run while @cursor.editing is not none

    await leaving.ask_first()
  }

  <SteadyFrame cursor={@cursor}>
    <div
      class="guest-grid"
      class.all-columns={has_all_columns}
      class.one-event={not has_all_columns}
      on.mount={grid_typing.listen(element, table, @cursor)}
      on.keydown={allow_for_shortcut(event)}
    >
      <grid.Grid
        table={table}
        cursor={@cursor}
        label="Guest list"
        class="pin-first"
        empty="There's nobody on the list yet."
      >
        view cell(row, field) {
          if Event.all.first_where(event => field == "{event.name}.reply") is some(occasion) {
            <ReplyButton household={row.household()} occasion={occasion} on.edit={save([value])}/>
          } else if field == "rides_shuttle" {
            <ShuttleButton household={row.household()} on.edit={save([value])}/>
          } else if field == "name" {
            <span class="name">{row.name}</span>
          } else if field == "adds" {
            <Adds row={row}/>
          } else {
            <span class.dimmed={is_called_off(field)}>{table.cell_text(row, field)}</span>
          }
        }
        view editor(editing) {
          <grid_typing.CellEditor cursor={@cursor} editing={editing}/>
        }
      </grid.Grid>
    </div>
  </SteadyFrame>
}

// Whether this column belongs to an event that's called off.
fn is_called_off(field: Str) -> Bool {
  wedding.current.called_off.any(event => field.starts_with("{event.name}."))
}

table after(reply: Reply) -> Reply {
  :unknown => :yes
  :yes     => :no
  :no      => :unknown
}

view ReplyButton(household: Household, occasion: Event, on.edit: Edit<Household>) {
  live reply = household.party(occasion).reply

  fn cycle() {
    var changed = copy household
    changed.party(occasion).reply = after(@reply)
    on.edit(Edit { seen: household, typed: changed })
  }

  if household.party(occasion) != Party {} {
    <button
      class="plain reply reply-{@reply.name}"
      class.dimmed={wedding.current.called_off.has(occasion)}
      tabindex="-1"
      aria-label="{household.name}, {occasion.short_label}: {@reply.label}"
      on.click={cycle()}
      on.dblclick={event.stop_propagation()}
    >
      if @reply == :unknown { "?" } else { {@reply.label} }
    </button>
  }
}

view ShuttleButton(household: Household, on.edit: Edit<Household>) {
  fn toggle() {
    changed = Household { ..household, rides_shuttle: not household.rides_shuttle }
    on.edit(Edit { seen: household, typed: changed })
  }

  <button
    class="plain shuttle"
    tabindex="-1"
    aria-label="Shuttle for {household.name}"
    aria-pressed={household.rides_shuttle}
    on.click={toggle()}
    on.dblclick={event.stop_propagation()}
  >
    <Icon name={icons.bus}/>
  </button>
}

view Adds(row: Row) {
  live effects = wedding.assumed.effects_of(wedding.current.households_in(Set.of([row.id])))

  <span class="adds" class.muted={row.adds == 0}>
    for unit in added_units(@effects) {
      label = "Needs an extra {unit.one}"
      <span class="tips" role="img" aria-label={label} data-tip={label}>
        <UnitIcon unit={unit}/>
      </span>
    }
    <Money cents={row.adds.units}/>
  </span>
}
