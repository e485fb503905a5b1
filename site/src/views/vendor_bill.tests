import test_tabs { css, open_tab, role, wait }
import ../helpers {
  adds, deposit, in_days, open_plan, open_wedding, prepaid, set_term, small_totals, totals,
  wedding_with_payments,
}
import ../rules/guests { Count }
import ../rules/payments { Payment }

with test_tabs

test "tax has its own line, and is in the totals and in what a household adds" {
  tab = open_wedding()
  set_term(tab, "Caterer", "Tax", "8.875")
  expect tab.texts(css(".bill-low li"))
    == ["3 adults, 1 child $350.00", "10% service $35.00", "8.875% tax $34.17", "Total $419.17"]
  expect tab.texts(css(".bill-high li"))[2] == "8.875% tax $43.93"
  expect totals(tab) == ["$1,019.17", "$1,338.93"]
  expect adds(tab, "Berg") == ["$119.76", "$319.76"]

  for control in ["Vendors", "Edit terms", "Tax the service", "Save"] { tab.click(control) }
  expect totals(tab) == ["$1,016.06", "$1,334.94"]
  expect tab.texts(css(".bill-low li"))[2] == "8.875% tax, not on service $31.06"
}

test "a tax rate that's too fine or out of range is refused" {
  set_time_limit(2m)
  tab = open_wedding()
  for rate in ["8.8755", "101", "100.001", "-1"] {
    set_term(tab, "Caterer", "Tax", rate)
    expect tab.count(css("dialog")) == 1 and totals(tab) == small_totals
    tab.click("Cancel")
  }
}

test "a minimum and a guarantee are taxed" {
  set_time_limit(2m)
  tab = open_wedding()
  for vendor in ["Caterer", "Cafe"] { set_term(tab, vendor, "Tax", "10") }
  expect tab.texts(css(".bill-high li")).last() == "Total $110.00"
  expect tab.texts(css(".event-brunch .next-guest .money")) == ["$0.00"]

  wait(48h)
  for control in ["Guests", "Berg, Reception: Yes", "Vendors"] { tab.click(control) }
  for outlook in Outlook.all {
    expect tab.texts(css("td[data-label={outlook.label}]"))[0] == "$423.50"
  }

  expect totals(tab) == ["$1,033.50", "$1,033.50"]
}

test "a non-refundable payment changes nothing while it's unpaid" {
  tab = open_plan(wedding_with_payments([("Coach", Payment { ..deposit(250_00), paid: none })]))
  expect adds(tab, "Abara") == ["$575.00", "$775.00"]
}

test "once it's paid, removing the guests doesn't save it" {
  tab = open_plan(wedding_with_payments([("Coach", deposit(250_00))]))
  expect adds(tab, "Abara") == ["$325.00", "$525.00"]
  for control in ["Select Abara", "Remove from the list"] { tab.click(control) }
  expect tab.is_visible("Removed 1 household, saving $525 on the high total.")
  expect totals(tab) == ["$660.00", "$770.00"]
  for control in ["Vendors", role(:button, "Coach")] { tab.click(control) }
  expect tab.texts(css(".bill-high li"))
    == ["0 buses for 0 $0.00", "Deposit not returned $250.00", "Total $250.00"]
}

test "a deposit that's above the bill covers a guest, and says so" {
  tab = open_plan(wedding_with_payments([
    ("Caterer", deposit(450_00)), ("Caterer", prepaid(30_00)),
  ]))
  tab.click("Vendors")
  expect tab.texts(css(".bill-low li"))[2..] == ["Deposit not returned $65.00", "Total $450.00"]
  expect tab.texts(css(".bill-high li"))[2..] == ["Total $495.00"]
  expect totals(tab) == ["$1,050.00", "$1,295.00"]
  expect adds(tab, "Berg") == ["$0.00", "$245.00"]

  tab.click("Select Berg")
  expect tab.texts(css(".effects li"))[0] == "Caterer Partly covered by the deposit $45.00"
  tab.click("Say no")
  expect tab.texts(css(".effects li"))[0] == "Caterer Covered by the deposit $0.00"
  expect tab.texts(css(".event-reception .next-guest .money")) == ["$245.00"]
}

test "a deposit's shortfall comes after the tax, and a card says when it pays for one more" {
  tab = open_plan(wedding_with_payments([("Cafe", deposit(200_00))]))
  set_term(tab, "Cafe", "Tax", "10")
  expect tab.texts(css(".bill-low li"))[2..]
    == ["10% tax $10.00", "Deposit not returned $90.00", "Total $200.00"]
  set_term(tab, "Cafe", "Minimum spend", "")
  expect tab.texts(css(".event-brunch .free")) == ["Already paid for by the deposit."]
}

test "Edit terms stays in sight on a laptop, however long the bill" {
  var long = wedding_with_payments([("Caterer", deposit(9000_00))])
  long.put_vendor(Vendor {
    ..long.vendors[0],
    name: "The Fig & Thyme Catering Company of Alder Valley",
    minimum: 2000_00,
    tax_rate: 8_875,
    is_service_taxed: false,
    deadline: :locked(in_days(-1), Count { adults: 9 }),
  })

  tab = open_plan(long)
  tab.resize(1280, 800)
  tab.click("Vendors")
  expect tab.count(css("#vendor-bill li")) == 14
  for distance in [0.0, 2000.0] {
    tab.scroll_by(css("#vendor-bill"), 0, distance)
    button = tab.bounding_box("Edit terms")
    expect tab.bounding_box(css("#vendor-bill")).y <= button.y and button.y + button.height <= 800.0
  }
}

test "the question before removing a vendor says what they've been paid, if anything" {
  tab = open_plan(wedding_with_payments([
    ("Caterer", deposit(450_00)), ("Caterer", prepaid(30_50)),
  ]))
  for control in ["Vendors", "Remove vendor"] { tab.click(control) }
  expect tab.has_text(css("dialog"), "They've been paid $480.50,")
  for control in ["Remove", "Remove vendor"] { tab.click(control) }
  expect tab.is_visible("Remove Florist?") and not tab.has_text(css("dialog"), "paid")
}

test "a vendor isn't removed if another tab has paid them since the question was asked" {
  (first, second) = (open_wedding(), open_tab("/"))
  for control in ["Vendors", "Remove vendor"] { first.click(control) }
  for control in ["Payments", "Mark paid: Caterer's balance", "Save"] { second.click(control) }
  first.click("Remove")
  expect totals(first) == small_totals and first.has_text(css(".toast"), "what they've been paid")
}
