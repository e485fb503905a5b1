import test_tabs { css, open_tab }
import ../helpers {
  due_in, in_days, open_plan, open_wedding, prepaid, rows_of, totals, type_payment,
  wedding_with_payments,
}

with test_tabs

test "a payment can be added, changed and removed, and each can be undone" {
  set_time_limit(2m)
  tab = open_wedding()
  type_payment(tab, "Florist", "120.50", 10)
  tab.click("Save")
  added = "Florist | $120.50 | Mar 11, 2027 | $120.50 | $120.50"
  expect rows_of(tab, "dues")[0] == added

  for control in ["Change Florist's $120.50", "As a percentage", "Non-refundable"] {
    tab.click(control)
  }

  tab.type("Share of the bill", "12.25")
  tab.type("Due date", "{in_days(5)}")
  tab.click("Save")
  changed = "Florist | 12.25% of the bill Non-refundable | Mar 6, 2027 | $24.50 | $49.00"
  expect rows_of(tab, "dues")[0] == changed

  for control in ["Remove Florist's 12.25% of the bill", "Remove"] { tab.click(control) }
  expect rows_of(tab, "dues").size == 4
  for earlier in [changed, added, "Caterer | Balance | No date | $385.00 | $495.00"] {
    tab.click("Undo")
    expect rows_of(tab, "dues")[0] == earlier
  }
}

test "the amount and the share each keep their own typing, and the one that's showing is saved" {
  tab = open_wedding()
  type_payment(tab, "Florist", "120", 10)
  tab.click("As a percentage")
  expect tab.value("Share of the bill") == ""
  tab.type("Share of the bill", "25")
  tab.click("As a percentage")
  expect tab.value("Amount") == "120.00"
  tab.click("Save")
  expect rows_of(tab, "dues").filter(row => row.starts_with("Florist")) == [
    "Florist | $120 | Mar 11, 2027 | $120.00 | $120.00",
    "Florist | Balance | No date | $80.00 | $280.00",
  ]
}

test "changing a paid payment keeps what was paid" {
  tab = open_plan(wedding_with_payments([("Caterer", prepaid(450_00))]))
  for control in ["Payments", "Change Caterer's $450", "Non-refundable"] { tab.click(control) }
  tab.type("Amount", "9")
  tab.click("Save")
  expect rows_of(tab, "receipts") == ["Caterer | $9 Non-refundable | Mar 1, 2027 | $450.00"]
  expect totals(tab) == ["$1,050.00", "$1,295.00"]
  tab.click("Remove Caterer's $9")
  expect tab.is_visible("The $450 that was paid will no longer count.")
}

test "a bad amount is refused, and so is no date or no vendor" {
  set_time_limit(3m)
  tab = open_wedding()
  before = tab.stored(:local, "wedding")
  for amount in ["", " ", "0", "-5", "x", "1.005", "1000000.01", "%", "0%", "100.01%", "1.005%"] {
    type_payment(tab, "Cafe", amount, 1)
    for control in ["Save", "Cancel"] { tab.click(control) }
  }

  for (field, text) in [("Due date", ""), ("Vendor", "Choose a vendor")] {
    type_payment(tab, "Cafe", "5", 1)
    tab.type(field, text)
    for control in ["Save", "Cancel"] { tab.click(control) }
  }

  expect tab.stored(:local, "wedding") == before
}

test "a 25th payment is refused, and its form stays open" {
  tab = open_plan(wedding_with_payments(List.filled(24, ("Cafe", due_in(1, :fixed(1_00))))))
  type_payment(tab, "Cafe", "5", 1)
  tab.click("Save")
  expect tab.has_text(css(".toast"), "can't have over 24 payments") and tab.value("Amount") == "5"
}

test "two tabs that change different parts of a payment keep both" {
  first = open_plan(wedding_with_payments([("Cafe", due_in(1, :fixed(10_00)))]))
  second = open_tab("/")
  for tab in [first, second] {
    for control in ["Payments", "Change Cafe's $10"] { tab.click(control) }
  }

  first.type("Amount", "20")
  second.type("Due date", "{in_days(2)}")
  for tab in [first, second] { tab.click("Save") }
  expect rows_of(first, "dues")[0] == "Cafe | $20 | Mar 3, 2027 | $20.00 | $20.00"
}

test "each of the tab's forms keeps its typing, and refuses it, once another tab removes the vendor" {
  set_time_limit(2m)
  (control, field, text) = each(
    ("Change Caterer's $10", "Amount", "7"),
    ("Mark paid: Caterer's $10", "Amount paid", "7"),
    ("Mark paid: Caterer's balance", "Amount paid", "7"),
    ("Set date: Caterer's balance", "Balance due", "2027-04-01"),
  )
  first = open_plan(wedding_with_payments([("Caterer", due_in(1, :fixed(10_00)))]))
  second = open_tab("/")
  first.click("Payments")
  first.click(control)
  first.type(field, text)
  for step in ["Vendors", "Remove vendor", "Remove"] { second.click(step) }
  first.click("Save")
  expect first.has_text(css(".toast"), "no longer in the plan") and first.value(field) == text
}

test "random use from the Payments tab doesn't break the page" {
  set_time_limit(3m)
  tab = open_tab("/")
  tab.click("Payments")
  tab.run_random_steps(60)
}
