// What the rest of the page makes of an event that's called off.
import test_tabs { BrowserTab, css, open_tab, role, wait }
import ./helpers {
  adds, deposit, due_in, example_totals, open_plan, open_wedding, payment_totals, prepaid, rows_of,
  set_term, small_totals, switch_for, totals, wedding_with_payments,
}

with test_tabs

const without_brunch: List<Text> = ["$885.00", "$1,195.00"]

fn column(tab: BrowserTab, label: Str) -> List<Text> { tab.texts(css("td[data-label='{label}']")) }

test "the example is within its budget without the brunch, and Undo puts it back on" {
  tab = open_tab("/")
  tab.click("Payments")
  expect tab.has_text(css(".dues"), "Sunday Kitchen")
  tab.click(switch_for(:brunch))
  expect totals(tab) == ["$29,879.00", "$34,979.12"]
  expect tab.is_visible("Within the $36,000 budget, with at least $1,020.88 to spare.")
  expect not tab.has_text(css(".dues"), "Sunday Kitchen")

  tab.click("Vendors")
  expect ["Vendor", "Event", "Low", "High"].map(label => column(tab, label)[6])
    == ["Sunday Kitchen", "Brunch Called off", "$0.00", "$0.00"]
  tab.click("Undo")
  expect totals(tab) == example_totals and not tab.is_checked(switch_for(:brunch))
}

test "its vendors charge no flat fee, minimum, service or tax, and their rows and bills say why" {
  tab = open_wedding()
  for control in ["Vendors", "Add vendor"] { tab.click(control) }
  for (field, text) in [
    ("Name", "Harpist"), ("For the", "Brunch"), ("Charged", "Flat fee"), ("Fee", "150"),
    ("Service charge", "10"), (css("input[aria-label=Tax]"), "8"),
  ] {
    tab.type(field, text)
  }

  tab.click("Save")
  expect column(tab, "Tax")[4] == "8%" and totals(tab) == ["$1,163.20", "$1,473.20"]

  tab.click(switch_for(:brunch))
  expect totals(tab) == without_brunch
  expect column(tab, "Event")
    == ["Reception", "Reception", "Reception", "Brunch Called off", "Brunch Called off"]
  expect column(tab, "Low") == ["$385.00", "$200.00", "$300.00", "$0.00", "$0.00"]
  expect column(tab, "High") == ["$495.00", "$400.00", "$300.00", "$0.00", "$0.00"]
  expect tab.count(css("#vendor-bill .caution")) == 0
  for vendor in ["Cafe", "Harpist"] {
    tab.click(vendor)
    expect tab.texts(css("#vendor-bill .caution")) == ["The brunch is called off."]
    for bill in [".bill-low li", ".bill-high li"] {
      expect tab.texts(css(bill)) == ["Called off $0.00", "Total $0.00"]
    }
  }
}

test "nothing is overdue for it, and what's been paid is to be refunded" {
  tab = open_plan(wedding_with_payments([
    ("Cafe", prepaid(30_00)), ("Cafe", due_in(-1, :fixed(50_00))),
  ]))
  tab.click("Payments")
  expect tab.texts(css(".overdue-count")) == ["1 payment overdue"]
  before = [payment_totals(tab), rows_of(tab, "dues"), rows_of(tab, "receipts")]

  tab.click(switch_for(:brunch))
  expect rows_of(tab, "dues")[0] == "Cafe | $50 | Feb 28, 2027 | $0.00 | $0.00"
  expect tab.count(css(".overdue-count")) == 0
  expect payment_totals(tab) == ["$30.00", "$885.00", "$1,195.00", "$30.00", "$30.00"]
  expect rows_of(tab, "refunds") == ["Cafe | $30.00 | $30.00"]

  tab.click(switch_for(:brunch))
  expect [payment_totals(tab), rows_of(tab, "dues"), rows_of(tab, "receipts")] == before
}

test "a deposit stays spent, and only the refundable money comes back" {
  tab = open_plan(wedding_with_payments([("Cafe", deposit(40_00)), ("Cafe", prepaid(30_00))]))
  for control in [switch_for(:brunch), "Vendors", role(:button, "Cafe")] { tab.click(control) }
  expect totals(tab) == ["$925.00", "$1,235.00"]
  expect tab.texts(css(".bill-low li"))
    == ["Called off $0.00", "Deposit not returned $40.00", "Total $40.00"]
  tab.click("Payments")
  expect payment_totals(tab) == ["$70.00", "$885.00", "$1,195.00", "$30.00", "$30.00"]
}

test "a guarantee that was already locked is still charged" {
  tab = open_tab("/")
  for control in [switch_for(:dinner), "Vendors"] { tab.click(control) }
  expect totals(tab) == example_totals
  expect tab.texts(css("#vendor-bill .caution")) == [
    "The rehearsal dinner is called off. The count is locked, so its guarantee is still charged.",
  ]
  expect tab.texts(css(".bill-high li")) == [
    "0 adults $0.00",
    "Guaranteed, but not coming $1,960.00",
    "20% service $392.00",
    "Total $2,352.00",
  ]
}

test "a deadline that passes while it's called off brings back no charge" {
  set_time_limit(2m)
  first = open_tab("/")
  first.click(switch_for(:brunch))
  first.close()
  wait(24h * 17)

  // The reception's vendors are now locked at those who said yes, which moves neither total.
  tab = open_tab("/")
  tab.click("Vendors")
  expect column(tab, "Final count")[6] == "Locked 0 adults"
  expect totals(tab) == ["$29,879.00", "$34,979.12"]
  tab.click(switch_for(:brunch))
  expect totals(tab) == example_totals
}

test "a household adds nothing for it, and removing them saves just what's shown" {
  tab = open_wedding()
  set_term(tab, "Cafe", "Price per adult", "80")
  expect adds(tab, "Abara") == ["$635.00", "$835.00"]
  tab.click(switch_for(:brunch))
  expect adds(tab, "Abara") == ["$575.00", "$775.00"]
  expect tab.texts(css("td .adds .money"))[0] == "$775.00"
  tab.click("Select Abara")
  expect not tab.has_text(css(".effects"), "Cafe")
  tab.click("Remove from the list")
  expect totals(tab) == ["$310.00", "$420.00"]
}

test "without the reception, no table or bus is booked or warned of, and its guests cost nothing" {
  tab = open_wedding()
  tab.click(switch_for(:reception))
  expect totals(tab) == ["$100.00", "$100.00"] and adds(tab, "Berg") == ["$0.00", "$0.00"]
  expect tab.texts(css("figcaption strong")) == ["0 tables for 0 guests", "0 buses for 0 riders"]

  // This rider would need a second bus if the reception were on.
  for control in ["Shuttle for Berg", "Select Berg"] { tab.click(control) }
  expect tab.count(css(".caution, .toast, .tips")) == 0
  for control in ["Shuttle for Berg", "One more guest"] { tab.click(control) }
  for place in 1..=30 { expect tab.is_visible("Guest {place}: $0") }
  expect tab.texts(css(".panel .caution")) == ["The reception is called off."]

  tab.click(switch_for(:brunch))
  expect totals(tab) == ["$0.00", "$0.00"]
  for control in [switch_for(:reception), switch_for(:brunch)] { tab.click(control) }
  expect totals(tab) == small_totals and tab.is_visible("Guest 1: $410")
  expect tab.count(css(".panel .caution")) == 0
}

test "the keys undo and redo it while its switch has the focus" {
  tab = open_wedding()
  tab.click(switch_for(:brunch))
  tab.press_in(switch_for(:brunch), "ctrl+z")
  expect totals(tab) == small_totals and not tab.is_checked(switch_for(:brunch))
  tab.press_in(switch_for(:brunch), "ctrl+shift+z")
  expect totals(tab) == without_brunch and tab.is_checked(switch_for(:brunch))
}

test "the guest list downloads as before, and a new wedding has every event on" {
  tab = open_wedding()
  for control in [
    "Plan",
    "Download the guest list",
    switch_for(:brunch),
    "Plan",
    "Download the guest list",
  ] {
    tab.click(control)
  }

  expect tab.downloads()[1].text() == tab.downloads()[0].text()
  for control in ["Plan", "New wedding…"] { tab.click(control) }
  tab.type("Couple", "Ana & Bo")
  tab.click("Start")
  expect not tab.is_checked(switch_for(:brunch))
}
