// The Guests tab.
import icons { Icon }
import extra/data_table
import ../rules/guests { Household }
import ./guest_grid { GuestGrid }
import ./household_form { HouseholdForm }
import ./paste_form { PasteForm }
import ./seating_plan { SeatingPanel }
import ./selection { SelectionPanel }
import ./shown_columns { EventChooser }
import ./shown_rows
import ./ticks

pub view GuestList() {
  var is_adding = false
  var is_pasting = false
  var editing: Household? = none

  <div class="with-panel">
    <section class="sheet" aria-label="Households">
      <div class="sheet-bar">
        <data_table.Search table={shown_rows.drawn_table}/>
        <data_table.Filter table={shown_rows.matching_table} field="group"/>
        <data_table.Filter table={shown_rows.matching_table} field="progress"/>
        <button class="ghost end" on.click={@is_pasting = true}>
          <Icon name={icons.clipboard_paste}/>"Paste a list"
        </button>
        <button class="primary" on.click={@is_adding = true}>
          <Icon name={icons.plus}/>"Add household"
        </button>
      </div>
      if shown_columns.is_phone { <EventChooser/> }
      <GuestGrid
        table={shown_rows.drawn_table}
        has_all_columns={shown_columns.has_all}
        on.before_change={shown_rows.hold_in_place()}
      />
      <p class="sheet-hint">
        "Click a cell and type. Click a reply to change it. Tick households to see what they add."
      </p>
    </section>
    if ticks.ids.size > 0 {
      <SelectionPanel
        ids={ticks.ids}
        hidden_count={ticks.hidden_count}
        on.clear={ticks.clear()}
        on.edit={@editing = value}
      />
    } else {
      <SeatingPanel/>
    }
  </div>
  if @is_pasting { <PasteForm on.close={@is_pasting = false}/> }
  if @is_adding {
    <HouseholdForm key="new" first={none} on.close={@is_adding = false}/>
  }
  if @editing is some(household) {
    <HouseholdForm key={household.id} first={household} on.close={@editing = none}/>
  }
}
