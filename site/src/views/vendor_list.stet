// The Vendors tab.
import fields
import icons { Icon }
import locale
import time { Date }
import extra/data_table { Column, column }
import ../rules/guests { Event }
import ../rules/vendor_draft { Draft }
import ../rules/vendors { Deadline, Rate }
import ../wedding
import ../words { dollars }
import ./money { Money }
import ./vendor_bill { VendorPanel }
import ./vendor_form { VendorForm }

// What the table sorts by. `at` is the vendor's position in the plan.
pub data Row {
  id: Int,
  at: Size,
  name: Text,
  event: Event,
  minimum: Int,
  service: Int,
  tax: Int,
  deadline: Date?,
  low: Int,
  high: Int,
}

pub Row is fields.Fields

const columns: List<Column> = [
  column("name", "Vendor", cell_class: "wrap"),
  column("event", "Event", width: 104, cell_class: "card-top"),
  column("rate", "Charges", width: 128, has_data: false),
  column("minimum", "Minimum", width: 96),
  column("service", "Service", width: 84),
  column("tax", "Tax", width: 68),
  column("deadline", "Final count", width: 144),
  column("low", "Low", width: 100),
  column("high", "High", width: 100),
]

var chosen_id: Int? = none

live hired = wedding.current.vendors
live rows = List.filled_by(@hired.size, at => row_at(at))
live chosen_at = @hired.find_where(vendor => vendor.id == @chosen_id) else 0

fn row_at(at: Size) -> Row {
  vendor = @hired[at]
  Row {
    id: vendor.id,
    at,
    name: vendor.name,
    event: vendor.event,
    minimum: vendor.minimum,
    service: vendor.service_rate,
    tax: vendor.tax_rate,
    deadline: vendor.deadline.date(),
    low: wedding.low.lines[at].total(),
    high: wedding.high.lines[at].total(),
  }
}

// On a narrow screen, the bill is below the list.
fn choose(id: Int) {
  @chosen_id = id
  if Window.matches_media("(width < 79rem)") { Window.scroll_into_view("vendor-bill") }
}

pub view VendorList() {
  var editing: Draft? = none
  live table = data_table.table(@rows, row => "{row.id}", columns, is_paged: false)

  <div class="with-panel">
    <section class="sheet vendors" aria-label="Vendors' terms">
      <div class="sheet-bar">
        <p class="muted">"Choose a vendor to see how its bill adds up."</p>
        <button class="primary" on.click={@editing = Draft {}}>
          <Icon name={icons.plus}/>"Add vendor"
        </button>
      </div>
      <data_table.Table table={@table} label="Vendor list" empty="There are no vendors yet.">
        view cell(row, field) { <Cell row={row} field={field}/> }
      </data_table.Table>
      <p class="sheet-hint">
        "When a deadline's day ends, the count of those who said yes is guaranteed. From then on the bill can't fall below it."
      </p>
    </section>
    if wedding.low.lines.get(@chosen_at) is some(low)
        and wedding.high.lines.get(@chosen_at) is some(high) {
      <VendorPanel low={low} high={high} on.edit={@editing = Draft(low.vendor)}/>
    }
  </div>
  if @editing is some(draft) { <VendorForm first={draft} on.close={@editing = none}/> }
}

view Cell(row: Row, field: Str) {
  vendor = @hired.get(row.at) else return

  match field {
    "name" => <button
      class="plain row-link"
      aria-current={row.at == @chosen_at}
      on.click={choose(row.id)}
    >
      {row.name}
    </button>
    "event" => <div>
      <span class="event-tag event-{row.event.name}">{row.event.short_label}</span>
      if wedding.current.called_off.has(row.event) {
        " " <small class="called-off">"Called off"</small>
      }
    </div>
    "rate" => <Charges rate={vendor.rate}/>
    "minimum" => if row.minimum > 0 { {dollars(row.minimum)} } else { "–" }
    "service" => if row.service > 0 { {words.percent(row.service)} } else { "–" }
    "tax" => if row.tax > 0 { {words.fine_percent(row.tax)} } else { "–" }
    "deadline" => <FinalCount deadline={vendor.deadline}/>
    "low" => <Money cents={row.low}/>
    else => <Money cents={row.high}/>
  }
}

view Charges(rate: Rate) {
  match rate {
    :per_head(adult, child) => <div>
      "{dollars(adult)} an adult " <small>"{dollars(child)} a child"</small>
    </div>
    :per_step(step) => <div>
      "{dollars(step.price)} a {step.unit.one} " <small>"seating {step.seats}"</small>
    </div>
    :flat(price) => "{dollars(price)} flat"
  }
}

view FinalCount(deadline: Deadline) {
  match deadline {
    :open => "–"
    :due(date) => <div>
      "Due {locale.date(date, :month_and_day)} "
      <small>{words.days_ahead(time.days_between(wedding.current.today, date))}</small>
    </div>
    :locked(_, count) => <div class="locked">
      <Icon name={icons.lock}/> " Locked " <small>{words.people(count)}</small>
    </div>
  }
}
