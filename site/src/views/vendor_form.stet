// The forms that add a vendor or change its terms.
import ../rules/guests { Count, Crowd, Event }
import ../rules/plan { no_id }
import ../rules/vendor_draft { Basis, Draft }
import ../wedding
import ../words
import ./form_parts { DecimalField, FormDialog, NameField, not_blank }

pub view VendorForm(first: Draft, on.close) {
  var draft = first

  <FormDialog
    title={if first.id == no_id { "New vendor" } else { "Vendor's terms" }}
    accept="Save"
    on.accept={if save(first, @draft) { on.close() }}
    on.close={on.close()}
  >
    <NameField label="Name" name={edit @draft.name}/>
    <div class="pair">
      <label>
        "For the"
        <select value={edit @draft.event}>
          for occasion in Event.all { <option value={occasion.name}>{occasion.label}</option> }
        </select>
      </label>
      <label>
        "Charged"
        <select value={edit @draft.basis}>
          for basis in Basis.all { <option value={basis.name}>{basis.label}</option> }
        </select>
      </label>
    </div>
    <PriceFields draft={edit @draft}/>
    <TaxFields draft={edit @draft}/>
    <DeadlineFields draft={edit @draft}/>
    <CarryoverNote typed={@draft} seen={first}/>
  </FormDialog>
}

// Just one of the terms, for a balance's row in the Payments tab.
pub view BalanceDateForm(first: Draft, on.close) {
  var draft = first

  <FormDialog
    title="{first.name}'s balance"
    accept="Save"
    on.accept={if save(first, @draft) { on.close() }}
    on.close={on.close()}
  >
    <BalanceDateField draft={edit @draft}/>
  </FormDialog>
}

fn save(seen: Draft, typed: Draft) -> Bool {
  wedding.change(it => {
    vendor = typed.brought_up_to_date(seen, it).vendor(it)
      else panic("the form can't be sent while something that's needed is blank")
    it.put_vendor(vendor)
  })
}

view BalanceDateField(edit draft: Draft) {
  <label>
    "Balance due"
    <input type="date" aria-label="Balance due" value={edit @draft.balance_due}/>
    <small>"If this is blank, it's due on the wedding day."</small>
  </label>
}

view PriceFields(edit draft: Draft) {
  <div class="pair">
    <DecimalField label={@draft.basis.price_label} sign={:dollars} value={edit @draft.price}/>
    if @draft.basis == :head {
      <DecimalField
        label="Price per child"
        sign={:dollars}
        value={edit @draft.child_price}
        blank_means="Same as an adult"
      />
    } else if @draft.basis.unit is some(unit) {
      <label>
        "Seats per {unit.one}"
        <input inputmode="numeric" required pattern={not_blank} value={edit @draft.seats}/>
      </label>
    }
  </div>
  if @draft.basis == :bus {
    <small class="muted">"Buses carry the households that have Shuttle turned on."</small>
  }
  <div class="pair">
    <DecimalField
      label="Minimum spend"
      sign={:dollars}
      value={edit @draft.minimum}
      blank_means="None"
    />
    <DecimalField
      label="Service charge"
      sign={:percent}
      value={edit @draft.service}
      blank_means="None"
    />
  </div>
}

view TaxFields(edit draft: Draft) {
  <div class="pair">
    <DecimalField label="Tax" sign={:percent} value={edit @draft.tax} blank_means="None"/>
    <label class="beside-field">
      <input type="checkbox" role="switch" checked={edit @draft.is_service_taxed}/>"Tax the service"
    </label>
  </div>
}

view DeadlineFields(edit draft: Draft) {
  live standing = @draft.standing_guarantee(wedding.current)

  <div class="pair dates">
    <label>
      "Final count due"
      <input type="date" aria-label="Final count due" value={edit @draft.due}/>
      <small>"After this day, cancellations can't take the bill below the guaranteed count."</small>
    </label>
    <BalanceDateField draft={edit @draft}/>
  </div>
  if @draft.deadline(wedding.current) is :locked(_, _) {
    <p class="caution">
      "The count is locked. If you gave the vendor a different one, enter it here."
    </p>
    <div class="pair">
      <label>
        "Guaranteed adults"
        <input
          inputmode="numeric"
          placeholder="{@standing.adults}"
          value={edit @draft.guaranteed_adults}
        />
      </label>
      <label>
        "Guaranteed children"
        <input
          inputmode="numeric"
          placeholder="{@standing.children}"
          value={edit @draft.guaranteed_children}
        />
      </label>
    </div>
  }
}

view CarryoverNote(typed: Draft, seen: Draft) {
  saving = typed.brought_up_to_date(seen, wedding.current) catch _ { return }
  carried = saving.carryover(wedding.current) else return
  verb = if carried.said_yes == Count { adults: 1 } { "has" } else { "have" }

  <p class="caution carryover" role="alert">
    "The guarantee was for other guests: {describe(carried.before)}."
    " Of {describe(carried.after)}, {words.people(carried.said_yes)} {verb} said yes."
    " The guarantee stays unless you type another."
  </p>
}

fn describe(crowd: Crowd) -> Text {
  those = if crowd.riders_only { "those on the shuttle to" } else { "those invited to" }
  "{those} the {crowd.event.label.lower_ascii()}"
}
