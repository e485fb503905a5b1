// Plans that were saved before there were tax, payments and events that are called off.
import test_tabs { open_tab }
import ./helpers { payment_totals, restore_backup, small_totals, switch_for, totals, type_payment }

with test_tabs

// The small wedding, as that version wrote it.
const old_plan = [
  `{"details":{"title":"Our wedding"},"today":"2027-03-01","households":[`,
  `{"id":1,"name":"Abara","group":"Family","rides_shuttle":true,`,
  `"dinner":{"adults":0,"children":0,"reply":"unknown"},`,
  `"reception":{"adults":2,"children":1,"reply":"yes"},`,
  `"brunch":{"adults":2,"children":0,"reply":"yes"}},`,
  `{"id":2,"name":"Berg","group":"Work","rides_shuttle":false,`,
  `"dinner":{"adults":0,"children":0,"reply":"unknown"},`,
  `"reception":{"adults":1,"children":0,"reply":"yes"},`,
  `"brunch":{"adults":0,"children":0,"reply":"unknown"}},`,
  `{"id":3,"name":"Cruz","group":"Work","rides_shuttle":false,`,
  `"dinner":{"adults":0,"children":0,"reply":"unknown"},`,
  `"reception":{"adults":1,"children":0,"reply":"unknown"},`,
  `"brunch":{"adults":0,"children":0,"reply":"unknown"}}],"vendors":[`,
  `{"id":4,"name":"Caterer","event":"reception","rate":{"per_head":[10000,5000]},`,
  `"minimum":0,"service_rate":1000,"deadline":{"due":"2027-03-02"}},`,
  `{"id":5,"name":"Florist","event":"reception",`,
  `"rate":{"per_step":{"unit":"table","seats":4,"price":20000}},`,
  `"minimum":0,"service_rate":0,"deadline":"open"},`,
  `{"id":6,"name":"Coach","event":"reception",`,
  `"rate":{"per_step":{"unit":"bus","seats":3,"price":30000}},`,
  `"minimum":0,"service_rate":0,"deadline":"open"},`,
  `{"id":7,"name":"Cafe","event":"brunch","rate":{"per_head":[2000,1000]},`,
  `"minimum":10000,"service_rate":0,"deadline":"open"}],"next_id":8}`,
].join("")

test "an old save or backup has the same totals, all still to pay" {
  tab = open_tab("/")
  if each(false, true) {
    restore_backup(tab, old_plan)
  } else {
    tab.store(:local, "wedding", old_plan)
    tab.reload()
  }

  tab.click("Payments")
  expect totals(tab) == small_totals
  expect payment_totals(tab) == ["$0.00", "$985.00", "$1,295.00", "$0.00", "$0.00"]
}

test "it takes tax from one tab and a payment from another, and a new backup has both" {
  set_time_limit(2m)
  first = open_tab("/")
  restore_backup(first, old_plan)
  for control in ["Vendors", "Edit terms"] { first.click(control) }

  second = open_tab("/")
  type_payment(second, "Caterer", "100", 0)
  for control in ["Save", "Mark paid: Caterer's $100", "Save"] { second.click(control) }
  first.type("Tax", "10")
  for control in ["Save", "Save a backup"] { first.click(control) }

  elsewhere = open_tab("/", browser: "phone")
  restore_backup(elsewhere, first.downloads()[0].text())
  for tab in [first, second, elsewhere] {
    tab.click("Payments")
    expect payment_totals(tab)[0] == "$100.00" and totals(tab) == ["$1,023.50", "$1,344.50"]
  }
}

test "it takes a budget from one tab as another calls off the brunch, and opens again with it on" {
  set_time_limit(2m)
  first = open_tab("/")
  restore_backup(first, old_plan)
  for control in ["Plan", "Name, date and budget…"] { first.click(control) }
  second = open_tab("/")
  second.click(switch_for(:brunch))
  first.type("Budget", "1200")
  for control in ["Save", "Save a backup"] { first.click(control) }

  elsewhere = open_tab("/", browser: "phone")
  restore_backup(elsewhere, first.downloads()[0].text())
  for tab in [first, second, elsewhere] {
    for is_reloaded in [false, true] {
      if is_reloaded { tab.reload() }
      expect tab.is_checked(switch_for(:brunch)) and totals(tab) == ["$885.00", "$1,195.00"]
      expect tab.is_visible("Within the $1,200 budget, with at least $5 to spare.")
    }
  }

  restore_backup(first, old_plan)
  expect not first.is_checked(switch_for(:brunch)) and totals(first) == small_totals
}
