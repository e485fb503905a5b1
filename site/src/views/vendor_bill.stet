// One vendor's low and high bills, line by line.
import icons { Icon }
import widgets/dialog
import ../rules/estimate { Line }
import ../rules/guests { Outlook }
import ../rules/vendors { Vendor }
import ../wedding
import ../words { dollars }
import ./money { Money }

pub view VendorPanel(low: Line, high: Line, on.edit) {
  <aside id="vendor-bill" class="panel" aria-label="Vendor's bill">
    <header>
      <h2>{low.vendor.name}</h2>
    </header>
    <div class="row commands">
      <button on.click={on.edit()}><Icon name={icons.pencil}/>"Edit terms"</button>
      <button class="ghost" on.click={remove(low.vendor)}>"Remove vendor"</button>
    </div>
    if low.is_called_off {
      <p class="caution">
        {words.called_off(low.vendor.event)}
        if low.vendor.has_guaranteed_guests() {
          " The count is locked, so its guarantee is still charged."
        }
      </p>
    }
    <Statement line={low} outlook={:low}/>
    <Statement line={high} outlook={:high}/>
  </aside>
}

// It asks first, since the panel moves on to another vendor, whom a double click would remove too.
action remove(vendor: Vendor) {
  skip if running

  paid = vendor.paid()
  detail = if paid > 0 {
    "They've been paid {dollars(paid)}, and that record goes with them."
  } else {
    ""
  }

  if await dialog.confirm(
    "Remove {vendor.name}?",
    detail: detail,
    accept: "Remove",
    is_destructive: true,
  ) {
    wedding.change(it => {
      it.confirm_paid(vendor.id, paid)
      it.remove_vendor(vendor.id)
    })
  }
}

view Statement(line: Line, outlook: Outlook) {
  live bill = line.bill()

  <h3>"{outlook.label}, {outlook.meaning}"</h3>
  <ul class="ledger bill-{outlook.name}">
    <Entry label={usage(line)} cents={@bill.usage}/>
    if @bill.unused_guarantee > 0 {
      <Entry label="Guaranteed, but not coming" cents={@bill.unused_guarantee}/>
    }
    if @bill.unused_minimum > 0 {
      <Entry
        label="To reach the {dollars(line.vendor.minimum)} minimum"
        cents={@bill.unused_minimum}
      />
    }
    if @bill.service > 0 {
      <Entry label="{words.percent(line.vendor.service_rate)} service" cents={@bill.service}/>
    }
    if @bill.tax > 0 {
      <Entry label={tax_label(line.vendor)} cents={@bill.tax}/>
    }
    if @bill.unused_deposit > 0 {
      <Entry label="Deposit not returned" cents={@bill.unused_deposit}/>
    }
    <li><strong>"Total"</strong> " " <strong><Money cents={@bill.total}/></strong></li>
  </ul>
}

view Entry(label: Str, cents: Int) {
  <li><span>{label}</span> " " <Money cents={cents}/></li>
}

fn tax_label(vendor: Vendor) -> Text {
  tax = "{words.fine_percent(vendor.tax_rate)} tax"
  if vendor.service_rate > 0 and not vendor.is_service_taxed {
    "{tax}, not on service"
  } else {
    tax
  }
}

fn usage(line: Line) -> Text {
  if line.is_called_off and not line.vendor.has_guaranteed_guests() { return "Called off" }
  heads = line.count.heads()
  match line.vendor.rate {
    :per_head(_, _) => words.people(line.count)
    :per_step(step) => "{words.units(step.needed_for(heads), step.unit)} for {heads}"
    :flat(_) => "Flat fee"
  }
}
