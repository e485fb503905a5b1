import test_tabs { css, open_tab, wait }
import ../helpers {
  adds, due_in, open_plan, open_wedding, payment_totals, prepaid, rows_of, totals, type_payment,
  wedding_with_payments,
}

with test_tabs

test "what's marked paid stays paid when the bill falls, and the excess is a refund" {
  tab = open_plan(wedding_with_payments([
    ("Caterer", prepaid(100_00)), ("Caterer", due_in(10, :fixed(120_00))),
    ("Caterer", due_in(5, :share(50_00))),
  ]))
  for control in ["Payments", "Say no", "Mark paid: Caterer's 50% of the bill"] {
    tab.click(control)
  }

  expect tab.value("Amount paid") == "192.50"
  for control in ["Cancel", "Say yes", "Mark paid: Caterer's 50% of the bill"] {
    tab.click(control)
  }

  expect tab.value("Amount paid") == "247.50"

  for control in [
    "Save",
    "Guests",
    "Berg, Reception: Yes",
    "Cruz, Reception: Unknown",
    "Cruz, Reception: Yes",
    "Payments",
  ] {
    tab.click(control)
  }

  expect rows_of(tab, "receipts")[1] == "Caterer | 50% of the bill | Mar 6, 2027 | $247.50"
  expect rows_of(tab, "dues").filter(row => row.starts_with("Caterer"))
    == ["Caterer | $120 | Mar 11, 2027 | $0.00 | $0.00"]
  expect rows_of(tab, "refunds") == ["Caterer | $72.50 | $72.50"]
  expect payment_totals(tab) == ["$347.50", "$600.00", "$600.00", "$72.50", "$72.50"]
  expect totals(tab) == ["$875.00", "$875.00"]
  tab.click("Mark paid: Caterer's $120")
  expect tab.value("Amount paid") == ""
}

test "a deposit counts once it's marked paid, and can be corrected or marked unpaid" {
  set_time_limit(2m)
  tab = open_wedding()
  type_payment(tab, "Coach", "250", 3)
  for control in ["Non-refundable", "Save", "Mark paid: Coach's $250", "Save"] {
    tab.click(control)
  }

  expect adds(tab, "Abara") == ["$325.00", "$525.00"]

  for control in ["Payments", "Correct Coach's $250"] { tab.click(control) }
  expect tab.value("Amount paid") == "250.00"
  for refused in ["", "0", "-1", "0.001", "1000000.01"] {
    tab.type("Amount paid", refused)
    tab.click("Save")
    expect payment_totals(tab)[0] == "$250.00"
  }

  tab.type("Amount paid", "200")
  tab.click("Save")
  expect adds(tab, "Abara") == ["$375.00", "$575.00"]
  for control in ["Payments", "Mark unpaid: Coach's $250"] { tab.click(control) }
  expect adds(tab, "Abara") == ["$575.00", "$775.00"]
}

test "a double click marks only one payment unpaid" {
  tab = open_plan(wedding_with_payments([1_00, 2_00, 4_00].map(sum => ("Cafe", prepaid(sum)))))
  tab.resize(1280, 1200)
  tab.click("Payments")
  tab.double_click("Mark unpaid: Cafe's $2")
  expect payment_totals(tab)[0] == "$5.00"
}

test "a paid balance becomes a payment, leaves a new balance, and can be undone" {
  set_time_limit(2m)
  tab = open_plan(wedding_with_payments([("Florist", due_in(1, :fixed(50_00)))]))
  wait(48h)
  tab.click("Payments")
  before = rows_of(tab, "dues")
  expect before[2] == "Florist | Balance | No date | $150.00 | $350.00"

  tab.click("Mark paid: Florist's balance")
  expect tab.value("Amount paid") == "350.00"
  tab.type("Amount paid", "150")
  tab.click("Save")
  expect rows_of(tab, "dues").filter(row => row.starts_with("Florist")) == [
    "Florist | $50 | Mar 2, 2027 Overdue | $50.00 | $50.00",
    "Florist | Balance | No date | $0.00 | $200.00",
  ]
  expect rows_of(tab, "receipts") == ["Florist | $150 | Mar 3, 2027 | $150.00"]
  expect tab.is_visible("1 payment overdue")
  tab.click("Undo")
  expect rows_of(tab, "dues") == before
}

test "a balance that another tab has just paid takes a second press" {
  (first, second) = (open_wedding(), open_tab("/"))
  for tab in [first, second] {
    for control in ["Payments", "Mark paid: Cafe's balance"] { tab.click(control) }
  }

  for tab in [first, second] { tab.click("Save") }
  expect payment_totals(first)[0] == "$100.00"
    and second.is_visible("They've been paid $100 so far.")
  expect second.has_text(css(".toast"), "Another tab has just changed what they've been paid")
  second.click("Save")
  expect payment_totals(first)[0] == "$200.00"
}

test "a payment that another tab has just marked paid is neither unmarked nor removed" {
  first = open_plan(wedding_with_payments([("Cafe", due_in(1, :fixed(10_00)))]))
  second = open_tab("/")
  (start, finish) = each(("Change Cafe's $10", "Save"), ("Remove Cafe's $10", "Remove"))
  for control in ["Payments", start] { first.click(control) }
  for control in ["Payments", "Mark paid: Cafe's $10", "Save"] { second.click(control) }
  first.click(finish)
  expect payment_totals(first)[0] == "$10.00"
}
