import test_tabs { css, open_tab }
import ../helpers { cell, open_wedding, small_totals, switch_for, totals, type_in_cell }

with test_tabs

test "a count that's typed changes both totals, and is saved" {
  tab = open_wedding()
  expect totals(tab) == small_totals
  type_in_cell(tab, 2, "Reception children", "2")
  expect totals(tab) == ["$1,295.00", "$1,405.00"]
  tab.reload()
  expect totals(tab) == ["$1,295.00", "$1,405.00"]
}

test "a click takes a reply from unknown to yes, no and back" {
  tab = open_wedding()
  tab.click("Cruz, Reception: Unknown")
  expect totals(tab) == ["$1,295.00", "$1,295.00"]
  tab.click("Cruz, Reception: Yes")
  expect totals(tab) == ["$985.00", "$985.00"]
  tab.click("Cruz, Reception: No")
  expect totals(tab) == small_totals
}

test "the keys clear a count and set a reply" {
  tab = open_wedding()
  tab.click(cell(1, "Reception children"))
  tab.press("Delete")
  expect totals(tab) == ["$930.00", "$1,040.00"]
  for key in ["right", "n", "enter"] { tab.press(key) }
  expect totals(tab) == ["$410.00", "$520.00"]
}

test "a half-typed count is kept when a reply in its row is clicked" {
  tab = open_wedding()
  tab.click(cell(3, "Reception adults"))
  tab.press("3")
  tab.click("Cruz, Reception: Unknown")
  expect totals(tab) == ["$1,515.00", "$1,515.00"]
}

test "a block from a spreadsheet is pasted as one change" {
  tab = open_wedding()
  tab.click(cell(2, "Reception adults"))
  tab.paste(css("[role=grid]"), "2\t\tNo\n3\t1\tYes")
  expect totals(tab) == ["$1,460.00", "$1,460.00"]
  tab.click("Undo")
  expect totals(tab) == small_totals
}

test "one more rider needs a whole bus" {
  tab = open_wedding()
  tab.click("Shuttle for Berg")
  expect totals(tab) == ["$1,285.00", "$1,595.00"]
}

test "a count that makes no sense changes nothing" {
  tab = open_wedding()
  for mistake in ["-1", "1.5", "two", "1000"] {
    type_in_cell(tab, 1, "Reception adults", mistake)
    expect tab.has_text(css(".grid-news"), "Reception adults")
    tab.press("escape")
    expect totals(tab) == small_totals
  }
}

test "what a household adds is copied in dollars" {
  tab = open_wedding()
  tab.click(cell(1, "Adds"))
  tab.press("ctrl+c")
  expect tab.copied()?.trim() == "775.00"
}

test "every number in the grid is copied as it's shown" {
  tab = open_tab("/")
  tab.click(cell(1, "Household"))
  for key in ["ctrl+shift+end", "ctrl+c"] { tab.press(key) }
  lines = (tab.copied() else "").lines()
  expect lines.size == 37

  // Only the rows that are in view are drawn.
  for row in 1..=8 {
    copied = lines[row - 1].split('\t').list().filter_map(text => text.to_float())
    shown = tab.texts(css("tr[aria-rowindex='{row + 1}'] td"))
    expect copied == shown.filter_map(text => text.replace("$", "").replace(",", "").to_float())
  }
}

test "a called-off event's numbers and replies are dimmed, and can be changed for when it's back on" {
  tab = open_wedding()
  tab.click(switch_for(:brunch))
  expect tab.texts(css(".dimmed")).filter(text => text != "") == ["2", "Yes"]
  type_in_cell(tab, 2, "Brunch adults", "4")
  tab.click("Berg, Brunch: Unknown")
  expect tab.texts(css(".dimmed")).filter(text => text != "") == ["2", "Yes", "4", "Yes"]
  expect totals(tab) == ["$885.00", "$1,195.00"]

  tab.click(switch_for(:brunch))
  expect tab.texts(css(".event-brunch .heads")) == ["6 yes · 0 unknown"]
  expect totals(tab) == ["$1,005.00", "$1,315.00"] and tab.count(css(".dimmed")) == 0
}
