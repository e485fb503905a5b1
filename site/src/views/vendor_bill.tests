import test_tabs { css, wait }
import ../helpers { adds, first_totals, open_wedding, set_term, totals }

with test_tabs

test "tax has its own line, and is in the totals and in what a household adds" {
  tab = open_wedding()
  set_term(tab, "Caterer", "Tax", "8.875")
  expect tab.texts(css(".bill-low li"))
    == ["3 adults, 1 child $350.00", "10% service $35.00", "8.875% tax $34.17", "Total $419.17"]
  expect tab.texts(css(".bill-high li"))[2] == "8.875% tax $43.93"
  expect totals(tab) == ["$1,019.17", "$1,338.93"]
  expect adds(tab, "Berg") == ["$119.76", "$319.76"]

  for control in ["Vendors", "Edit terms", "Tax the service", "Save"] { tab.click(control) }
  expect totals(tab) == ["$1,016.06", "$1,334.94"]
  expect tab.texts(css(".bill-low li"))[2] == "8.875% tax, not on service $31.06"
}

test "a tax rate that's too fine or out of range is refused" {
  tab = open_wedding()
  for rate in ["8.8755", "101", "100.001", "-1"] {
    set_term(tab, "Caterer", "Tax", rate)
    expect tab.count(css("dialog")) == 1 and totals(tab) == first_totals
    tab.click("Cancel")
  }
}

test "a minimum and a guarantee are taxed" {
  set_time_limit(2m)
  tab = open_wedding()
  for vendor in ["Caterer", "Cafe"] { set_term(tab, vendor, "Tax", "10") }
  expect tab.texts(css(".bill-high li")).last() == "Total $110.00"
  expect tab.texts(css(".event-brunch .next-guest .money")) == ["$0.00"]

  wait(48h)
  for control in ["Guests", "Berg, Reception: Yes", "Vendors"] { tab.click(control) }
  for outlook in Outlook.all {
    expect tab.texts(css("td[data-label={outlook.label}]"))[0] == "$423.50"
  }

  expect totals(tab) == ["$1,033.50", "$1,033.50"]
}
