// The Guests tab.
import icons { Icon }
import extra/data_table
import ../rules/guests { Household }
import ../wedding
import ./guest_grid { GuestGrid }
import ./guest_rows { Row }
import ./household_form { HouseholdForm }
import ./paste_form { PasteForm }
import ./seating_plan { SeatingPanel }
import ./selection { SelectionPanel }

live rows =
  wedding.current.households.map(household => Row(household, wedding.assumed.saving([household])))

// This is outside the view, so that the selection lasts through a visit to another tab.
live list = data_table.table(
  @rows,
  row => "{row.id}",
  guest_rows.columns(),
  is_paged: false,
  selectable: true,
)

live selected_ids = Set.of(@list.selected_rows().map(row => row.id))

pub view GuestList() {
  var is_adding = false
  var is_pasting = false
  var editing: Household? = none

  <div class="with-panel">
    <section class="sheet" aria-label="Households">
      <div class="sheet-bar">
        <data_table.Search table={@list}/>
        <data_table.Filter table={@list} field="group"/>
        <data_table.Filter table={@list} field="progress"/>
        <button class="ghost end" on.click={@is_pasting = true}>
          <Icon name={icons.clipboard_paste}/>"Paste a list"
        </button>
        <button class="primary" on.click={@is_adding = true}>
          <Icon name={icons.plus}/>"Add household"
        </button>
      </div>
      <GuestGrid table={@list}/>
      <p class="sheet-hint">
        "Click a cell and type. Click a reply to change it. Tick households to see what they add."
      </p>
    </section>
    if @selected_ids.size > 0 {
      <SelectionPanel
        ids={@selected_ids}
        on.clear={@list.clear_selection()}
        on.edit={@editing = value}
      />
    } else {
      <SeatingPanel/>
    }
  </div>
  if @is_pasting { <PasteForm on.close={@is_pasting = false}/> }
  if @is_adding {
    <HouseholdForm key="new" first={none} on.close={@is_adding = false}/>
  }
  if @editing is some(household) {
    <HouseholdForm key={household.id} first={household} on.close={@editing = none}/>
  }
}
