// What's typed in the guest list's cells is recorded as it was given, or refused.
import test_tabs { BrowserTab, css, open_tab }
import ../helpers { cell, open_wedding, totals }

with test_tabs

fn press_all(tab: BrowserTab, keys: [Str]) {
  for key in keys { tab.press(key) }
}

fn is_at(tab: BrowserTab, row: Int, column: Str) -> Bool {
  tab.attribute(cell(row, column), "class")?.contains("is-current") else false
}

// A click on a reply would change it, so this comes from the cell on its left.
fn go_to_reply(tab: BrowserTab, row: Int) {
  tab.click(cell(row, "Reception children"))
  tab.press("right")
}

fn news(tab: BrowserTab) -> Text { tab.texts(css(".grid-news")).join("") }

test "Right, after a count that's typed, goes on to the children" {
  tab = open_tab("/")
  tab.click(cell(5, "Reception adults"))
  press_all(tab, ["2", "right", "1", "enter"])
  expect ["adults", "children"].flat_map(part => tab.texts(cell(5, "Reception {part}")))
    == ["2", "1"]
  expect totals(tab) == ["$32,239.00", "$37,895.54"]
}

test "Down, after a reply that's typed, keeps it and goes on to the next household" {
  tab = open_tab("/")
  go_to_reply(tab, 4)
  press_all(tab, ["y", "down"])
  expect tab.texts(cell(4, "Reception reply")) == ["Yes"] and is_at(tab, 5, "Reception reply")
  expect totals(tab) == ["$32,547.00", "$37,339.12"]
}

test "Up keeps a count, Down refuses one that's too large, and Left stays in an opened name" {
  tab = open_wedding()
  tab.click(cell(3, "Reception adults"))
  press_all(tab, ["3", "up", "2", "enter"])
  expect [2, 3].flat_map(row => tab.texts(cell(row, "Reception adults"))) == ["2", "3"]
  expect totals(tab) == ["$1,295.00", "$1,625.00"]

  tab.click(cell(2, "Reception adults"))
  press_all(tab, ["1", "0", "0", "0", "down"])
  expect news(tab).contains("0 to 999") and is_at(tab, 2, "Reception adults")
  tab.press("escape")
  expect tab.texts(cell(2, "Reception adults")) == ["2"]

  tab.click(cell(2, "Household"))
  press_all(tab, ["F2", "end", "left", "u", "enter"])
  expect tab.texts(cell(2, "Household")) == ["Berug"]
}
