import test_tabs { css, open_tab, wait }
import ./helpers { first_totals, open_wedding, totals, type_in_cell }

with test_tabs

test "a removal can be undone and redone" {
  tab = open_wedding()
  expect tab.is_disabled("Undo")
  for control in ["Select Berg", "Remove from the list"] { tab.click(control) }
  expect tab.is_visible("Removed 1 household, saving $310 on the high total.")
  tab.click("Undo")
  expect totals(tab) == first_totals
  tab.click("Redo")
  expect totals(tab) == ["$875.00", "$985.00"]
}

test "an edit that triggers tables says so, and the keys undo it" {
  tab = open_wedding()
  type_in_cell(tab, 2, "Reception adults", "4")
  expect tab.count(css(".toast")) == 0
  type_in_cell(tab, 2, "Reception adults", "9")
  expect tab.has_text(css(".toast"), "That takes 2 more tables from Florist, adding $400.")
  for _ in 0..2 { tab.press("ctrl+z") }
  expect totals(tab) == first_totals
}

test "undo can't take back a yes that a deadline has since guaranteed" {
  set_time_limit(2m)
  tab = open_wedding()
  tab.click("Cruz, Reception: Unknown")
  wait(48h)
  expect tab.is_disabled("Undo")
  tab.click("Cruz, Reception: Yes")
  expect totals(tab) == ["$1,095.00", "$1,095.00"]
}

test "undo can't erase another tab's work" {
  (first, second) = (open_wedding(), open_tab("/"))
  first.click("Cruz, Reception: Unknown")
  expect first.is_enabled("Undo")
  second.click("Shuttle for Berg")
  expect first.is_disabled("Undo")
}
