// The form that adds a household or changes one, and prices it as it's typed.
import text_search
import widgets/combobox
import widgets/toasts
import ../rules/edits { Edit }
import ../rules/estimate { Estimate }
import ../rules/guests { Event, Household, Name, Party, Reply }
import ../rules/plan { no_id }
import ../wedding
import ../words { dollars }
import ./form_parts { FormDialog, NameField }
import ./guest_rows { PartyCells }

// `first` is none for a new household, which starts as two adults at the reception.
pub view HouseholdForm(first: Household?, on.close) {
  var name: Text = first?.name else ""
  var group: Text = first?.group else ""
  var rides_shuttle = first?.rides_shuttle else false
  var dinner = fields_for(first?.dinner else Party {})
  var reception = fields_for(first?.reception else Party { adults: 2 })
  var brunch = fields_for(first?.brunch else Party {})

  // The form can't be sent with a blank name, but it's priced before it has one.
  live household = Household {
    id: first?.id else no_id,
    name: Name.of(@name.trim()) else "Unnamed",
    group: @group.trim(),
    rides_shuttle: @rides_shuttle,
    dinner: @dinner.party(),
    reception: @reception.party(),
    brunch: @brunch.party(),
  }

  fn save() {
    if first is some(seen) {
      if wedding.edit_households([Edit { seen, typed: @household }]) { on.close() }
    } else if wedding.add_households([@household]) {
      // The new row may be out of sight, at the end of the list or behind a filter.
      toasts.show("Added {@household.name}.", kind: :success)
      on.close()
    }
  }

  <FormDialog
    title={if first is none { "New household" } else { "Household" }}
    accept="Save"
    on.accept={save()}
    on.close={on.close()}
  >
    <div class="pair">
      <NameField label="Name" name={edit @name}/>
      <GroupField group={edit @group}/>
    </div>
    <PartyFields occasion={:dinner} party={edit @dinner}/>
    <PartyFields occasion={:reception} party={edit @reception}/>
    <PartyFields occasion={:brunch} party={edit @brunch}/>
    <label>
      <input type="checkbox" role="switch" checked={edit @rides_shuttle}/>"Takes the shuttle"
    </label>
    <p class="preview" role="status">
      {preview(first, @household) catch refusal { refusal.reason }}
    </p>
  </FormDialog>
}

fn fields_for(party: Party) -> PartyCells { PartyCells { ..PartyCells(party), reply: party.reply } }

view GroupField(edit group: Text) {
  <label>
    "Group"
    <combobox.Combobox
      aria-label="Group"
      text={@group}
      options={groups_like(@group)}
      on.input={@group = value}
      on.pick={@group = value}
    >
      view row(known) { {known} }
    </combobox.Combobox>
  </label>
}

fn groups_like(typed: Str) -> List<Text> {
  var found = List<Text>()
  for household in wedding.current.households {
    group = household.group
    if group != "" and not found.has(group) and text_search.contains(group, typed) {
      found.push(group)
    }
  }

  found
}

view PartyFields(occasion: Event, edit party: PartyCells) {
  <div class="party event-{occasion.name}" role="group" aria-label={occasion.label}>
    <strong>{occasion.label}</strong>
    <label>
      "Adults"
      <input
        inputmode="numeric"
        placeholder="0"
        aria-label="{occasion.short_label} adults"
        value={edit @party.adults}
      />
    </label>
    <label>
      "Children"
      <input
        inputmode="numeric"
        placeholder="0"
        aria-label="{occasion.short_label} children"
        value={edit @party.children}
      />
    </label>
    <label>
      "Reply"
      <select aria-label="{occasion.short_label} reply" value={edit @party.reply}>
        for reply in Reply.all { <option value={reply.name}>{reply.label}</option> }
      </select>
    </label>
  </div>
}

fn preview(first: Household?, household: Household) -> Text {
  var changed = copy wedding.current
  if first is some(seen) {
    changed.edit_household(seen, household)
  } else {
    changed.add_household(household)
  }

  rise = Estimate(changed, wedding.outlook).total() - wedding.assumed.total()
  total = "the {wedding.outlook.name} total"
  if rise < 0 { "Takes {dollars(-rise)} off {total}." } else { "Adds {dollars(rise)} to {total}." }
}
