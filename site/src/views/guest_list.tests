import test_tabs { css }
import ../helpers { open_wedding }

with test_tabs

test "the list can be narrowed to those who owe a reply" {
  tab = open_wedding()
  tab.click("Filter by Replies")
  tab.click(css("label", showing: "Waiting"))
  expect tab.texts(css("td.household")) == ["Cruz"]
}

test "a whole group can be selected and priced" {
  tab = open_wedding()
  tab.click("Filter by Group")
  tab.click(css("label", showing: "Work"))
  tab.press("escape")
  tab.click("Select all rows shown")
  expect tab.texts(css(".savings dd")) == ["$110.00", "$420.00"]
}
