import test_tabs { css, open_tab }
import ../helpers { in_days, open_wedding, totals }

with test_tabs

test "the example gives way to an empty wedding, whose every tab can be shown" {
  tab = open_tab("/")
  tab.click("Start your own")
  tab.type("Couple", "Ana & Bo")
  tab.click("Start")
  expect tab.texts(css("h1")) == ["Ana & Bo"] and totals(tab) == ["$0.00", "$0.00"]
  expect tab.is_visible("There's nobody on the list yet.") and not tab.is_visible("Start your own")
  tab.click("Vendors")
  expect tab.is_visible("There are no vendors yet.")
  tab.click("One more guest")
  expect tab.is_visible("Guest 30: $0")
}

test "the budget is compared with the totals, in words and on the bar" {
  tab = open_wedding()
  for control in ["Plan", "Name, date and budget…"] { tab.click(control) }
  tab.type("Budget", "1200")
  tab.type("Wedding day", "{in_days(9)}")
  tab.click("Save")
  expect tab.is_visible("Could go $95 over the $1,200 budget.")
  expect tab.has_text(css(".masthead"), "in 9 days")

  per_pixel = 1200.0 / tab.bounding_box(css(".range-budget")).width
  expect (tab.bounding_box(css(".range-low")).width * per_pixel).round() == 985.0
  expect (tab.bounding_box(css(".range-high")).width * per_pixel).round() == 1295.0
}

test "a new wedding's households don't take over the last one's selection" {
  tab = open_wedding()
  for control in ["Select Abara", "Plan", "New wedding…"] { tab.click(control) }
  tab.type("Couple", "Ana & Bo")
  for control in ["Start", "Add household"] { tab.click(control) }
  tab.type("Name", "Diaz")
  tab.click("Save")
  expect not tab.is_checked("Select Diaz")
}
