// The clock starts at 09:00 UTC on March 1.
import test_tabs { css, open_tab, wait }
import ../helpers {
  deposit, due_in, in_days, open_plan, open_wedding, payment_totals, prepaid, rows_of, set_term,
  small_totals, totals, wedding_with_payments,
}
import ../rules/plan { Plan }

with test_tabs

test "payments are listed by date, and then the undated balances" {
  tab = open_plan(wedding_with_payments([
    ("Caterer", prepaid(100_00)), ("Caterer", due_in(10, :fixed(120_00))),
    ("Caterer", due_in(5, :share(50_00))),
  ]))
  tab.click("Payments")
  expect rows_of(tab, "dues") == [
    "Caterer | 50% of the bill | Mar 6, 2027 | $192.50 | $247.50",
    "Caterer | $120 | Mar 11, 2027 | $92.50 | $120.00",
    "Caterer | Balance | No date | $0.00 | $27.50",
    "Florist | Balance | No date | $200.00 | $400.00",
    "Coach | Balance | No date | $300.00 | $300.00",
    "Cafe | Balance | No date | $100.00 | $100.00",
  ]
  expect rows_of(tab, "refunds") == []
  expect rows_of(tab, "receipts") == ["Caterer | $100 | Mar 1, 2027 | $100.00"]
  expect payment_totals(tab) == ["$100.00", "$885.00", "$1,195.00", "$0.00", "$0.00"]
  expect totals(tab) == small_totals
}

test "a refund takes nothing off what the other vendors are owed" {
  tab = open_plan(wedding_with_payments([
    ("Caterer", deposit(450_00)), ("Caterer", prepaid(30_00)),
  ]))
  tab.click("Payments")
  expect rows_of(tab, "dues")[0] == "Caterer | Balance | No date | $0.00 | $15.00"
  expect rows_of(tab, "refunds") == ["Caterer | $30.00 | $0.00"]
  expect payment_totals(tab) == ["$480.00", "$600.00", "$815.00", "$30.00", "$0.00"]
}

test "a row is overdue once its day has ended, which shows from every tab" {
  set_time_limit(2m)
  tab = open_plan(wedding_with_payments([("Florist", due_in(1, :fixed(50_00)))]))
  wait(39h - 1m)
  expect tab.count(css(".overdue-count")) == 0
  wait(2m)
  for section in ["Vendors", "One more guest", "Guests"] {
    tab.click(section)
    expect tab.is_visible("1 payment overdue")
  }

  tab.click("1 payment overdue")
  expect rows_of(tab, "dues")[0] == "Florist | $50 | Mar 2, 2027 Overdue | $50.00 | $50.00"
}

test "balances are overdue after the wedding, but a row of nothing isn't" {
  var past = wedding_with_payments([("Cafe", prepaid(100_00)), ("Cafe", due_in(-5, :fixed(50_00)))])
  past.details.date = in_days(-1)
  tab = open_plan(past)
  tab.click("3 payments overdue")
  expect rows_of(tab, "dues")[..2] == [
    "Cafe | $50 | Feb 24, 2027 | $0.00 | $0.00",
    "Caterer | Balance | Feb 28, 2027 Overdue | $385.00 | $495.00",
  ]
}

test "the example has a few payments" {
  tab = open_tab("/")
  tab.click("Payments")
  expect payment_totals(tab) == ["$5,350.00", "$26,889.00", "$31,989.12", "$0.00", "$0.00"]
  expect rows_of(tab, "receipts") == [
    "Alder Barn | 30% of the bill Non-refundable | Sep 2, 2026 | $2,850.00",
    "Fig & Thyme Catering | $2,500 | Dec 1, 2026 | $2,500.00",
  ]
}

test "a wedding with no vendors has nothing to pay" {
  tab = open_plan(Plan(in_days(0)))
  tab.click("Payments")
  expect tab.is_visible("There's nothing left to pay.")
  expect tab.is_visible("Nothing has been paid yet.")
}

test "a phone shows each row's vendor, date and amounts without scrolling sideways" {
  tab = open_plan(wedding_with_payments([
    ("Caterer", deposit(1_000_000_00)), ("Coach", prepaid(1_000_000_00)),
    ("Florist", due_in(-1, :share(33_33))),
  ]))
  tab.resize(390, 800)
  tab.click("Payments")
  for part in [
    "html",
    "[role=tablist]",
    ".dues .data-table",
    ".refunds .data-table",
    ".receipts .data-table",
  ] {
    expect not tab.overflows_horizontally(css(part))
  }

  for label in ["Vendor", "Due", "Low", "High"] {
    cell = css(".dues tr[aria-rowindex='2'] td[data-label={label}]")
    box = tab.bounding_box(cell)
    expect tab.is_visible(cell) and not tab.overflows_horizontally(cell)
    expect box.x >= 0.0 and box.x + box.width <= 390.0
  }
}

test "a balance is due on the date that's set for it, or else the wedding's" {
  var dated = wedding_with_payments([("Coach", due_in(20, :fixed(1_00)))])
  dated.details.date = in_days(20)
  tab = open_plan(dated)
  for control in ["Payments", "Set date: Cafe's balance"] { tab.click(control) }
  tab.type("Balance due", "{in_days(4)}")
  tab.click("Save")
  expect rows_of(tab, "dues") == [
    "Cafe | Balance | Mar 5, 2027 | $100.00 | $100.00",
    "Caterer | Balance | Mar 21, 2027 | $385.00 | $495.00",
    "Florist | Balance | Mar 21, 2027 | $200.00 | $400.00",
    "Coach | $1 | Mar 21, 2027 | $1.00 | $1.00",
    "Coach | Balance | Mar 21, 2027 | $299.00 | $299.00",
  ]

  set_term(tab, "Cafe", "Balance due", "")
  tab.click("Payments")
  expect rows_of(tab, "dues").last() == "Cafe | Balance | Mar 21, 2027 | $100.00 | $100.00"
}

test "setting the date of a locked vendor's balance leaves their guarantee alone" {
  set_time_limit(2m)
  tab = open_wedding()
  wait(48h)
  for control in ["Berg, Reception: Yes", "Payments", "Set date: Caterer's balance"] {
    tab.click(control)
  }

  tab.type("Balance due", "2027-03-02")
  tab.click("Save")
  expect rows_of(tab, "dues")[0] == "Caterer | Balance | Mar 2, 2027 Overdue | $385.00 | $385.00"
  expect tab.is_visible("1 payment overdue") and totals(tab) == ["$985.00", "$985.00"]
  tab.click("Vendors")
  expect tab.texts(css(".locked small")) == ["3 adults, 1 child"]
}
