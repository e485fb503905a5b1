import test_tabs { css, open_tab, wait }
import ../helpers { cell, names, open_wedding, small_totals, totals }

with test_tabs

test "a pasted list is added once its mistake is mended" {
  tab = open_wedding()
  tab.click("Paste a list")
  tab.type("List", "Diaz, 1, 1\nEng, one")
  tab.click("Add them")
  expect tab.is_visible("For Eng, “one” isn't a number of reception adults.")
  tab.type("List", "Diaz, 1, 1\nEng, 1")
  expect tab.is_visible("2 households, with 2 adults, 1 child for the reception.")
  tab.click("Add them")
  expect totals(tab) == ["$985.00", "$1,570.00"]
}

test "a list of over a million guests can't stop the page from opening after a deadline" {
  set_time_limit(2m)
  tab = open_wedding()
  tab.click("Paste a list")
  tab.paste("List", "Name,Adults,Reply" + "\nCrowd,999,Yes".repeat(1002))
  tab.click("Add them")
  tab.close()
  wait(48h)
  expect totals(open_tab("/")) == small_totals
}

test "a reload asks before it loses a list that's been typed" {
  tab = open_wedding()
  tab.click("Paste a list")
  tab.type("List", "Eng, 2")
  tab.reload()
  expect tab.browser_messages() == ["Leave site?"]
}

test "a pasted list may have addresses, and the grid's own heading Kids" {
  tab = open_wedding()
  tab.click("Paste a list")
  tab.type("List", "Name,Address,Adults,Kidz\nDiaz,4 Elm St,2,1")
  tab.click("Add them")
  expect tab.is_visible("There's no column called “kidz”.") and totals(tab) == small_totals

  tab.type("List", "Name,Address,Adults,Kids\nDiaz,4 Elm St,2,1")
  tab.click("Add them")
  expect names(tab) == ["Abara", "Berg", "Cruz", "Diaz"]
  expect ["adults", "children", "reply"].flat_map(part => tab.texts(cell(4, "Reception {part}")))
    == ["2", "1", "?"]
  expect totals(tab) == ["$985.00", "$1,570.00"]
}

test "a line whose number is in its name refuses the list, until it has a cell of its own" {
  tab = open_wedding()
  tab.click("Paste a list")
  tab.type("List", "Ann Lee, 2\nThe Okafors (4)\nBo Ng-3")
  tab.click("Add them")
  expect tab.count(css("dialog .caution"), showing: "“The Okafors (4)”") == 1
  expect totals(tab) == small_totals and names(tab).size == 3

  tab.type("List", "Ann Lee, 2\nThe Okafors, 4\nBo Ng, 3")
  tab.click("Add them")
  expect names(tab)[3..] == ["Ann Lee", "The Okafors", "Bo Ng"]
  expect totals(tab) == ["$985.00", "$2,685.00"]
}
