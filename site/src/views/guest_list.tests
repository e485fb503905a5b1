import test_tabs { BrowserTab, css }
import ../helpers { open_wedding, totals }

with test_tabs

test "the list can be narrowed to those who owe a reply" {
  tab = open_wedding()
  tab.click("Filter by Replies")
  tab.click(css("label", showing: "Waiting"))
  expect tab.texts(css("td.household")) == ["Cruz"]
}

test "a whole group can be selected and priced" {
  tab = open_wedding()
  tab.click("Filter by Group")
  tab.click(css("label", showing: "Work"))
  tab.press("escape")
  tab.click("Select all rows shown")
  expect tab.texts(css(".savings dd")) == ["$110.00", "$420.00"]
}

fn summary(tab: BrowserTab) -> List<Text> {
  tab.texts(css(".selection h2, .selection .out-of-sight, .savings dd"))
}

test "households can be gathered from two searches, and removed together" {
  tab = open_wedding()
  for name in ["Berg", "Cruz"] {
    tab.type("Search", name)
    tab.click("Select {name}")
  }

  expect summary(tab)
    == ["Added by 2 households", "1 hidden by the search or filters", "$110.00", "$420.00"]
  tab.click("Remove from the list")
  tab.type("Search", "")
  expect tab.texts(css("td.household")) == ["Abara"] and totals(tab) == ["$875.00", "$875.00"]
}

test "the heading's box ticks and unticks only the rows that match" {
  tab = open_wedding()
  for control in ["Select Abara", "Filter by Group", css("label", showing: "Work")] {
    tab.click(control)
  }

  tab.press("escape")
  tab.click("Select all rows shown")
  expect summary(tab)
    == ["Added by 3 households", "1 hidden by the search or filters", "$885.00", "$1,195.00"]
  tab.click("Select all rows shown")
  expect summary(tab)
    == ["Added by Abara", "1 hidden by the search or filters", "$575.00", "$775.00"]
}
