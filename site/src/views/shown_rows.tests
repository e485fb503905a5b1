import json
import test_tabs { BrowserTab, css, open_tab, role }
import ../helpers {
  cell, middle, names, open_wedding, press_at, selection_summary, small_wedding, toggle_filter,
  totals, type_in_cell,
}

with test_tabs

test "two clicks in the Waiting list take one household to No, and it stays until the next filter" {
  tab = open_tab("/")
  toggle_filter(tab, "Replies", "Waiting")
  arjun = "Cousin Arjun, Reception: Unknown"
  tab.hover(arjun)
  spot = middle(tab, arjun)
  if each(false, true) {
    tab.double_click(arjun)
  } else {
    for _ in 0..2 { press_at(tab, spot) }
  }

  expect names(tab)[2..4] == ["Cousin Arjun", "The Desais"]
  expect [3, 4].flat_map(row => tab.texts(cell(row, "Reception reply"))) == ["No", "Yes"]
  expect totals(tab) == ["$32,239.00", "$37,145.60"]
  for _ in 0..2 { toggle_filter(tab, "Replies", "Waiting") }
  expect names(tab)[..3] == ["Nani Rao", "The Mehtas", "The Desais"]
}

test "two clicks in a list that's sorted by reply take one household to No" {
  tab = open_tab("/")
  for _ in 0..2 { tab.click(role(:button, "Reception reply")) }
  mehtas = "The Mehtas, Reception: Unknown"
  tab.hover(mehtas)
  spot = middle(tab, mehtas)
  for _ in 0..2 { press_at(tab, spot) }
  expect names(tab)[..2] == ["The Mehtas", "Cousin Arjun"]
  expect [1, 2].flat_map(row => tab.texts(cell(row, "Reception reply"))) == ["No", "?"]
  expect totals(tab) == ["$32,239.00", "$35,809.88"]
}

type Arrangement = searched(Text) | filtered(field: Text, option: Text) | sorted(heading: Text)

const arrangements: List<Arrangement> = [
  :searched("Work"),
  :filtered("Group", "Work"),
  :filtered("Replies", "Waiting"),
  :filtered("Replies", "Replied"),
  :sorted("Household"),
  :sorted("Shuttle"),
  :sorted("Reception adults"),
  :sorted("Reception reply"),
  :sorted("Adds"),
]

fn arrange(tab: BrowserTab, arrangement: Arrangement) {
  match arrangement {
    :searched(text) => tab.type("Search", text)
    :filtered(field, option) => toggle_filter(tab, field, option)
    :sorted(heading) => tab.click(role(:button, heading))
  }
}

// Changes the search, and puts it back.
fn catch_up(tab: BrowserTab) {
  for text in ["q", tab.value("Search")] { tab.type("Search", text) }
}

type Change = reply | bus | name | group | count | delete | paste | undo

test "however the list is arranged, no change in the grid moves a row until the list catches up" {
  set_time_limit(3m)
  arrangement = each(arrangements)

  // Nothing is changed in the other tab's grid, so its list is always up to date.
  (tab, other) = (open_wedding(), open_tab("/"))
  for one in [tab, other] { arrange(one, arrangement) }
  for change in Change.all {
    tab.store(:local, "wedding", json.encode(small_wedding()))
    if change == :undo { type_in_cell(tab, 1, "Reception adults", "9") }
    catch_up(tab)
    var expected = names(tab)
    before = tab.stored(:local, "wedding")
    match change {
      :reply => tab.click(cell(1, "Reception reply"))
      :bus => tab.click(cell(1, "Shuttle"))
      :name => {
        type_in_cell(tab, 1, "Household", "Zed")
        expected[0] = "Zed"
      }
      :group => type_in_cell(tab, 1, "Group", "Choir")
      :count => type_in_cell(tab, 1, "Reception adults", "9")
      :delete | :paste | :undo => {
        tab.click(cell(1, "Reception adults"))
        if change == :paste {
          tab.paste(css("[role=grid]"), "7\t1\tNo")
        } else {
          tab.press(if change == :undo { "ctrl+z" } else { "Delete" })
        }
      }
    }

    expect tab.stored(:local, "wedding") != before and totals(tab) == totals(other)
    expect names(tab) == expected
    catch_up(tab)
    expect names(tab) == names(other)
  }
}

test "a row that stays counts as shown for the ticks and the heading's box, until the sort changes" {
  tab = open_wedding()
  toggle_filter(tab, "Replies", "Waiting")
  for control in ["Cruz, Reception: Unknown", "Select all rows shown"] { tab.click(control) }
  expect selection_summary(tab) == ["Added by Cruz", "$310.00", "$310.00"]
  tab.click("Select all rows shown")
  expect selection_summary(tab) == []
  for control in ["Select Cruz", role(:button, "Household")] { tab.click(control) }
  expect names(tab) == []
  expect selection_summary(tab)
    == ["Added by Cruz", "1 hidden by the search or filters", "$310.00", "$310.00"]
}

test "while rows stay, households that are added, removed or brought back still come and go" {
  tab = open_wedding()
  tab.click(role(:button, "Household"))
  type_in_cell(tab, 1, "Household", "Zed")
  tab.click("Paste a list")
  tab.type("List", "Adams, 1\nBose, 1")
  tab.click("Add them")
  expect names(tab) == ["Adams", "Zed", "Berg", "Bose", "Cruz"]
  for control in ["Select Bose", "Remove from the list", "Shuttle for Cruz"] { tab.click(control) }
  expect names(tab) == ["Adams", "Zed", "Berg", "Cruz"]
  for _ in 0..2 { tab.click("Undo") }
  expect names(tab) == ["Adams", "Zed", "Berg", "Bose", "Cruz"]
}

test "a new filter or search shows its first rows" {
  tab = open_tab("/")
  tab.scroll_by(css(".data-grid"), 0.0, 2000.0)
  arrange(tab, each(Arrangement.filtered("Replies", "Replied"), Arrangement.searched("a")))
  expect tab.bounding_box(cell(1, "Household")).y > tab.bounding_box(css(".data-grid")).y
}
