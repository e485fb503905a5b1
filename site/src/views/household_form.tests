import test_tabs { css, role }
import ../helpers { names, open_wedding, small_totals, totals }

with test_tabs

test "a new household adds what the form said it would" {
  tab = open_wedding()
  tab.click("Add household")
  expect tab.is_visible("Adds $220 to the high total.")
  tab.type("Name", " Diaz ")
  tab.type("Reception reply", "Yes")
  tab.type("Brunch children", "7")
  tab.click("Takes the shuttle")
  expect tab.is_visible("Adds $530 to the high total.")
  tab.double_click("Save")
  expect tab.is_visible("Added Diaz.")
  expect totals(tab) == ["$1,705.00", "$1,825.00"]
  expect names(tab) == ["Abara", "Berg", "Cruz", "Diaz"]
}

test "a household needs a name, and a canceled form starts over" {
  tab = open_wedding()
  tab.click("Add household")
  tab.type("Reception adults", "9")
  for control in ["Save", "Cancel", "Add household"] { tab.click(control) }
  expect tab.value("Reception adults") == "2"
  tab.press("escape")
  expect totals(tab) == small_totals
}

test "a selected household can be changed in the form" {
  tab = open_wedding()
  for control in ["Select Berg", "Edit"] { tab.click(control) }
  tab.type("Reception reply", "No")
  expect tab.is_visible("Takes $310 off the high total.")
  tab.click("Save")
  expect totals(tab) == ["$875.00", "$985.00"] and names(tab).size == 3
}

test "the groups that are in use are suggested" {
  tab = open_wedding()
  for control in ["Select Abara", "Edit"] { tab.click(control) }
  tab.type(css("[role=combobox]"), "wo")
  tab.click(role(:option, "Work"))
  tab.click("Save")
  expect tab.texts(css("td[data-label=Group]")) == ["Work", "Work", "Work"]
}
