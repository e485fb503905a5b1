import test_tabs { BrowserTab, css, role }
import ../helpers { names, open_wedding, selection_summary, toggle_filter, totals }

with test_tabs

test "the list can be narrowed to those who owe a reply" {
  tab = open_wedding()

  // Unlike toggle_filter, this leaves the options open, since the list has to follow at once.
  for control in ["Filter by Replies", css("label", showing: "Waiting")] { tab.click(control) }
  expect names(tab) == ["Cruz"]
}

test "a whole group can be selected and priced" {
  tab = open_wedding()
  toggle_filter(tab, "Group", "Work")
  tab.click("Select all rows shown")
  expect tab.texts(css(".savings dd")) == ["$110.00", "$420.00"]
}

fn expect_just_cruz_ticked(tab: BrowserTab) {
  expect names(tab) == ["Cruz"] and totals(tab) == ["$1,295.00", "$1,295.00"]
  expect selection_summary(tab) == ["Added by Cruz", "$310.00", "$310.00"]
}

test "a row that stays, and its tick, outlast a visit to another tab and a change to a phone" {
  tab = open_wedding()
  toggle_filter(tab, "Replies", "Waiting")
  for control in ["Select Cruz", "Cruz, Reception: Unknown"] { tab.click(control) }
  expect totals(tab) == ["$1,295.00", "$1,295.00"]

  for control in ["Vendors", "Guests"] { tab.click(control) }
  expect_just_cruz_ticked(tab)

  tab.resize(390, 800)
  tab.click(role(:button, "Brunch"))
  expect_just_cruz_ticked(tab)
}
