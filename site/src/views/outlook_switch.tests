// Most tests leave the switch on the high total. These see that each price follows it to the low.
import test_tabs { css }
import ../helpers { open_wedding }

with test_tabs

test "the next guests are priced against the low total" {
  tab = open_wedding()
  for control in ["Say no", "One more guest"] { tab.click(control) }
  expect tab.texts(css(".price")) == ["$610.00"] and tab.is_visible("Guest 1: $610")
  expect tab.texts(css(".effects .money")) == ["$110.00", "$200.00", "$300.00"]
}

test "a household's form is priced against the low total" {
  tab = open_wedding()
  for control in ["Say no", "Add household"] { tab.click(control) }
  expect tab.is_visible("Adds $0 to the low total.")
  tab.type("Reception reply", "Yes")
  expect tab.is_visible("Adds $420 to the low total.")
}

test "a removal's saving is announced for the low total" {
  tab = open_wedding()
  for control in ["Say no", "Select Berg", "Remove from the list"] { tab.click(control) }
  expect tab.is_visible("Removed 1 household, saving $110 on the low total.")
}

test "a yes can trigger a table in the low total" {
  tab = open_wedding()
  for control in ["Say no", "Cruz, Reception: Unknown"] { tab.click(control) }
  expect tab.is_visible("That takes 1 more table from Florist, adding $200.")
}
