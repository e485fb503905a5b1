import test_tabs { css }
import ../helpers { open_wedding }

with test_tabs

test "the chart peaks at each new table and bus" {
  tab = open_wedding()
  tab.click("One more guest")
  for label in [
    "Guest 1: $410", "Guest 2: $110", "Guest 3: $110", "Guest 7: $410", "Guest 8: $310",
  ] {
    expect tab.is_visible(label)
  }

  tab.click("Guest 4: $610")
  expect tab.texts(css(".price")) == ["$610.00"]
  expect tab.texts(css(".effects li"))
    == ["Caterer $110.00", "Florist 1 more table $200.00", "Coach 1 more bus $300.00"]
  expect tab.is_visible("Together, 4 extra guests cost $1,240.")

  steps = tab.bounding_box(css("[aria-pressed=true] .for-steps")).height
  heads = tab.bounding_box(css("[aria-pressed=true] .for-heads")).height
  expect (steps / heads - 500.0 / 110.0).abs() < 0.01
}

test "the chart follows the event, the age and the shuttle" {
  tab = open_wedding()
  for control in ["One more guest", "Children", "On the shuttle"] { tab.click(control) }
  expect tab.texts(css(".price")) == ["$55.00"]
  tab.click(css("button", text: "Brunch"))
  expect tab.is_visible("Guest 6: $0") and tab.is_visible("Guest 7: $10")
}
