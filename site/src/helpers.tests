// A wedding that's small enough to price by hand, and the steps that page tests share.
import json
import test_tabs { BrowserTab, css, open_tab, role, wait }
import time { Date }
import ./rules/guests { Event, Household, Party }
import ./rules/payments { Amount, Payment, Sum }
import ./rules/plan { Plan, no_id }
import ./rules/vendors { Step, Vendor }

pub fn in_days(days: Int) -> Date {
  time.date(Clock.now()).plus_days(days) else panic("that's a date")
}

//                                     Low                    High
// Caterer, $100 or $50, plus 10%      3 + 1 guests   $385    4 + 1 guests   $495
// Florist, $200 for a table of 4      1 table        $200    2 tables       $400
// Coach, $300 for a bus of 3          3 riders       $300    3 riders       $300
// Cafe, $20 or $10, at least $100     2 guests       $100    2 guests       $100
pub fn small_wedding() -> Plan {
  var small = Plan(in_days(0))
  for household in [
    Household {
      id: no_id,
      name: "Abara",
      group: "Family",
      rides_shuttle: true,
      reception: Party { adults: 2, children: 1, reply: :yes },
      brunch: Party { adults: 2, reply: :yes },
    },
    Household {
      id: no_id,
      name: "Berg",
      group: "Work",
      reception: Party { adults: 1, reply: :yes },
    },
    Household { id: no_id, name: "Cruz", group: "Work", reception: Party { adults: 1 } },
  ] {
    small.add_household(household)
  }

  for vendor in [
    Vendor {
      id: no_id,
      name: "Caterer",
      event: :reception,
      rate: :per_head(100_00, 50_00),
      service_rate: 10_00,
      deadline: :due(in_days(1)),
    },
    Vendor {
      id: no_id,
      name: "Florist",
      event: :reception,
      rate: :per_step(Step { unit: :table, seats: 4, price: 200_00 }),
    },
    Vendor {
      id: no_id,
      name: "Coach",
      event: :reception,
      rate: :per_step(Step { unit: :bus, seats: 3, price: 300_00 }),
    },
    Vendor {
      id: no_id,
      name: "Cafe",
      event: :brunch,
      rate: :per_head(20_00, 10_00),
      minimum: 100_00,
    },
  ] {
    small.put_vendor(vendor)
  }

  small
}

pub fn due_in(days: Int, amount: Amount) -> Payment {
  Payment { id: no_id, due: in_days(days), amount }
}

pub fn prepaid(sum: Sum) -> Payment { Payment { ..due_in(0, :fixed(sum)), paid: sum } }

pub fn deposit(sum: Sum) -> Payment { Payment { ..prepaid(sum), is_refundable: false } }

// The small wedding, with payments to the vendors that are named.
pub fn wedding_with_payments(entries: [(Str, Payment)]) -> Plan {
  var small = small_wedding()
  for (name, payment) in entries {
    id = small.vendors.first_where(it => it.name == name)?.id else panic("that's not a vendor")
    small.add_payment(id, payment)
  }

  small
}

// The low and high totals of the small wedding, and of the example that a first visit shows.
pub const small_totals: List<Text> = ["$985.00", "$1,295.00"]
pub const example_totals: List<Text> = ["$32,239.00", "$37,339.12"]

pub fn open_wedding() -> BrowserTab { open_plan(small_wedding()) }

pub fn open_plan(saved: Plan) -> BrowserTab {
  tab = open_tab("/")
  tab.store(:local, "wedding", json.encode(saved))
  tab.reload()
  tab
}

// This stops at the question that comes before it's opened.
pub fn choose_backup(tab: BrowserTab, backup: Str) {
  tab.add_file("backup.json", "application/json", backup.bytes)
  tab.type(css("input[type=file]"), "backup.json")
}

pub fn restore_backup(tab: BrowserTab, backup: Str) {
  choose_backup(tab, backup)
  tab.click("Open")
}

pub fn totals(tab: BrowserTab) -> List<Text> { tab.texts(css(".total")) }

// What a household adds to the low total and to the high.
pub fn adds(tab: BrowserTab, household: Str) -> List<Text> {
  for control in ["Guests", "Select {household}"] { tab.click(control) }
  savings = tab.texts(css(".savings dd"))
  tab.click("Clear selection")
  savings
}

// The selection's title, how many of it are hidden, and what it adds, low and high.
pub fn selection_summary(tab: BrowserTab) -> List<Text> {
  tab.texts(css(".selection h2, .selection .out-of-sight, .savings dd"))
}

// The event's "Called off" switch.
pub fn switch_for(event: Event) -> Text { "{event.label}: Called off" }

pub fn set_term(tab: BrowserTab, vendor: Str, field: Str, text: Str) {
  for control in ["Vendors", role(:button, vendor), "Edit terms"] { tab.click(control) }
  tab.type(field, text)
  tab.click("Save")
}

// Fills in a new payment's form, with an amount such as "120" or "50%".
pub fn type_payment(tab: BrowserTab, vendor: Str, amount: Str, days: Int) {
  for control in ["Payments", "Add payment"] { tab.click(control) }
  tab.type("Vendor", vendor)
  tab.type("Due date", "{in_days(days)}")
  if amount.strip_suffix("%") is some(share) {
    tab.click("As a percentage")
    tab.type("Share of the bill", share)
  } else {
    tab.type("Amount", amount)
  }
}

// What's paid, then what's still to pay and the refunds due, each low and high.
pub fn payment_totals(tab: BrowserTab) -> List<Text> { tab.texts(css(".payments dl .money")) }

// The rows of one of the Payments tab's lists, without their buttons.
pub fn rows_of(tab: BrowserTab, list: Str) -> List<Text> {
  columns = ["Vendor", "Payment", "Due", "Low", "High", "Paid"].map(
    label => tab.texts(css(".{list} td[data-label={label}]"))
  )
  List.filled_by(columns[0].size, row => columns.filter_map(texts => texts.get(row)).join(" | "))
}

// The households that the grid shows, in order.
pub fn names(tab: BrowserTab) -> List<Text> { tab.texts(css("td.household")) }

pub fn toggle_filter(tab: BrowserTab, field: Str, option: Str) {
  // The label goes on to say how many options are ticked, if any are.
  tab.click(css("button[aria-label^='Filter by {field}']"))
  tab.click(css("label", showing: option))
  tab.press("escape")
}

// Rows count from 1.
pub fn cell(row: Int, column: Str) -> Text {
  css("tr[aria-rowindex='{row + 1}'] td[data-label='{column}']")
}

pub fn type_in_cell(tab: BrowserTab, row: Int, column: Str, text: Str) {
  tab.double_click(cell(row, column))
  tab.type(css("[role=grid] td input:not([type=checkbox])"), text)
  tab.press("enter")
}

// A point of the window.
pub data Spot { x: F64, y: F64 }

pub fn middle(tab: BrowserTab, target: Str) -> Spot {
  box = tab.bounding_box(target)
  Spot { x: box.x + box.width / 2.0, y: box.y + box.height / 2.0 }
}

// Presses whatever is there, too late to be the second half of a double click.
pub fn press_at(tab: BrowserTab, spot: Spot, is_touch: Bool = false) {
  wait(600ms)
  page = tab.bounding_box(css("html"))
  if is_touch {
    tab.finger_down(css("html"), spot.x - page.x, spot.y - page.y)
    tab.finger_up()
  } else {
    tab.point_at(css("html"), spot.x - page.x, spot.y - page.y)
    tab.pointer_down()
    tab.pointer_up()
  }
}
