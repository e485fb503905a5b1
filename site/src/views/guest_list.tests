import json
import test_tabs { BrowserTab, css, open_tab, role }
import ../helpers {
  cell, middle, names, open_wedding, press_at, small_wedding, toggle_filter, totals, type_in_cell,
}
import ../rules/estimate { Estimate }
import ../rules/guests { Outlook }
import ../rules/plan { Plan }

with test_tabs

test "the list can be narrowed to those who owe a reply" {
  tab = open_wedding()

  // Unlike toggle_filter, this leaves the options open, since the list has to follow at once.
  for control in ["Filter by Replies", css("label", showing: "Waiting")] { tab.click(control) }
  expect names(tab) == ["Cruz"]
}

test "a whole group can be selected and priced" {
  tab = open_wedding()
  toggle_filter(tab, "Group", "Work")
  tab.click("Select all rows shown")
  expect tab.texts(css(".savings dd")) == ["$110.00", "$420.00"]
}

fn selection_summary(tab: BrowserTab) -> List<Text> {
  tab.texts(css(".selection h2, .selection .out-of-sight, .savings dd"))
}

test "households can be gathered from two searches, and removed together" {
  tab = open_wedding()
  for name in ["Berg", "Cruz"] {
    tab.type("Search", name)
    tab.click("Select {name}")
  }

  expect selection_summary(tab)
    == ["Added by 2 households", "1 hidden by the search or filters", "$110.00", "$420.00"]
  tab.click("Remove from the list")
  tab.type("Search", "")
  expect names(tab) == ["Abara"] and totals(tab) == ["$875.00", "$875.00"]
}

test "the heading's box ticks and unticks only the rows that match" {
  tab = open_wedding()
  tab.click("Select Abara")
  toggle_filter(tab, "Group", "Work")
  tab.click("Select all rows shown")
  expect selection_summary(tab)
    == ["Added by 3 households", "1 hidden by the search or filters", "$885.00", "$1,195.00"]
  tab.click("Select all rows shown")
  expect selection_summary(tab)
    == ["Added by Abara", "1 hidden by the search or filters", "$575.00", "$775.00"]
}

// With Waiting checked, a reply moves Cruz in or out of the filter.
type Move = tick | heading | clear | search | filter_work | filter_waiting | reply | sort

// The saving is found by removing them, and is in whole dollars in the small wedding.
fn expected_summary(whole: Plan, ticked: Set<Text>, shown: [Text]) -> List<Text> {
  chosen = whole.households.filter(it => ticked.has(it.name))
  if chosen.is_empty() { return [] }
  var lines: List<Text> = [
    if chosen is [only] { "Added by {only.name}" } else { "Added by {chosen.size} households" },
  ]
  hidden = chosen.count(it => not shown.has(it.name))
  if hidden > 0 { lines.push("{hidden} hidden by the search or filters") }

  var rest = copy whole
  rest.remove_households(Set.of(chosen.map(it => it.id)))
  for outlook in Outlook.all {
    saved = Estimate(whole, outlook).total() - Estimate(rest, outlook).total()
    lines.push("${(saved / 100).with_commas()}.00")
  }

  lines
}

test "after any two moves, only boxes and Clear have changed the ticks, and all are priced" {
  set_time_limit(3m)
  first_move = each(Move.all)
  tab = open_wedding()
  var whole = small_wedding(), ticked = Set<Text>()
  for i, move in Move.all.flat_map(next => [Move.tick, first_move, next]) {
    before = names(tab)
    match move {
      :tick => if before.get(i / 3 % max(1, before.size)) is some(name) {
        tab.click("Select {name}")
        if ticked.has(name) { ticked.swap_remove(name) } else { ticked.add(name) }
      }
      :heading => if not before.is_empty() {
        tab.click("Select all rows shown")
        had_all = before.all(name => ticked.has(name))
        for name in before {
          if had_all { ticked.swap_remove(name) } else { ticked.add(name) }
        }
      }
      :clear => if ticked.size > 0 {
        tab.click("Clear selection")
        ticked = Set()
      }
      :search => tab.type("Search", ["Cruz", "", "Nobody", "b", ""][i % 5])
      :filter_work => toggle_filter(tab, "Group", "Work")
      :filter_waiting => toggle_filter(tab, "Replies", "Waiting")
      :reply => {
        seen = copy whole.households[2]
        var typed = copy seen
        typed.reception.reply = if seen.owes_reply() { :yes } else { :unknown }
        whole.edit_household(seen, typed)
        tab.store(:local, "wedding", json.encode(whole))
      }
      :sort => tab.click("Household")
    }

    shown = names(tab)
    expect selection_summary(tab) == expected_summary(whole, ticked, shown)
    for name in shown { expect tab.is_checked("Select {name}") == ticked.has(name) }
  }
}

test "Space and a Shift-click make ticks that outlast a search and a visit to another tab" {
  tab = open_wedding()
  tab.click(cell(1, "Household"))
  tab.press("space")
  tab.key_down("shift")
  tab.click("Select Cruz")
  tab.key_up("shift")
  tab.type("Search", "Nobody")
  for control in ["Vendors", "Guests"] { tab.click(control) }
  expect selection_summary(tab)
    == ["Added by 3 households", "3 hidden by the search or filters", "$885.00", "$1,195.00"]
}

test "a hidden household that leaves the plan isn't ticked if it comes back" {
  tab = open_wedding()
  tab.click("Select Abara")
  tab.type("Search", "Berg")
  var without = small_wedding()
  without.remove_households(Set.of([without.households[0].id]))
  for elsewhere in [without, small_wedding()] {
    tab.store(:local, "wedding", json.encode(elsewhere))
    expect selection_summary(tab) == []
  }
}

test "a change to the search that finds the same rows keeps their ticks" {
  tab = open_wedding()
  tab.click("Select Berg")
  for key in ["space", "b", "space", "backspace", "e"] {
    tab.press_in("Search", key)
    expect tab.is_checked("Select Berg") and tab.is_visible("Added by Berg")
  }
}

test "two clicks in the Waiting list take one household to No, and it stays until the next filter" {
  tab = open_tab("/")
  toggle_filter(tab, "Replies", "Waiting")
  arjun = "Cousin Arjun, Reception: Unknown"
  tab.hover(arjun)
  spot = middle(tab, arjun)
  if each(false, true) {
    tab.double_click(arjun)
  } else {
    for _ in 0..2 { press_at(tab, spot) }
  }

  expect names(tab)[2..4] == ["Cousin Arjun", "The Desais"]
  expect [3, 4].flat_map(row => tab.texts(cell(row, "Reception reply"))) == ["No", "Yes"]
  expect totals(tab) == ["$32,239.00", "$37,145.60"]
  for _ in 0..2 { toggle_filter(tab, "Replies", "Waiting") }
  expect names(tab)[..3] == ["Nani Rao", "The Mehtas", "The Desais"]
}

test "two clicks in a list that's sorted by reply take one household to No" {
  tab = open_tab("/")
  for _ in 0..2 { tab.click(role(:button, "Reception reply")) }
  mehtas = "The Mehtas, Reception: Unknown"
  tab.hover(mehtas)
  spot = middle(tab, mehtas)
  for _ in 0..2 { press_at(tab, spot) }
  expect names(tab)[..2] == ["The Mehtas", "Cousin Arjun"]
  expect [1, 2].flat_map(row => tab.texts(cell(row, "Reception reply"))) == ["No", "?"]
  expect totals(tab) == ["$32,239.00", "$35,809.88"]
}

type Arrangement = searched(Text) | filtered(field: Text, option: Text) | sorted(heading: Text)

const arrangements: List<Arrangement> = [
  :searched("Work"),
  :filtered("Group", "Work"),
  :filtered("Replies", "Waiting"),
  :filtered("Replies", "Replied"),
  :sorted("Household"),
  :sorted("Shuttle"),
  :sorted("Reception adults"),
  :sorted("Reception reply"),
  :sorted("Adds"),
]

fn arrange(tab: BrowserTab, arrangement: Arrangement) {
  match arrangement {
    :searched(text) => tab.type("Search", text)
    :filtered(field, option) => toggle_filter(tab, field, option)
    :sorted(heading) => tab.click(role(:button, heading))
  }
}

// Changes the search, and puts it back.
fn catch_up(tab: BrowserTab) {
  for text in ["q", tab.value("Search")] { tab.type("Search", text) }
}

type Change = reply | bus | name | group | count | delete | paste | undo

test "however the list is arranged, no change in the grid moves a row until the list catches up" {
  set_time_limit(3m)
  arrangement = each(arrangements)

  // Nothing is changed in the other tab's grid, so its list is always up to date.
  (tab, other) = (open_wedding(), open_tab("/"))
  for one in [tab, other] { arrange(one, arrangement) }
  for change in Change.all {
    tab.store(:local, "wedding", json.encode(small_wedding()))
    if change == :undo { type_in_cell(tab, 1, "Reception adults", "9") }
    catch_up(tab)
    var expected = names(tab)
    before = tab.stored(:local, "wedding")
    match change {
      :reply => tab.click(cell(1, "Reception reply"))
      :bus => tab.click(cell(1, "Shuttle"))
      :name => {
        type_in_cell(tab, 1, "Household", "Zed")
        expected[0] = "Zed"
      }
      :group => type_in_cell(tab, 1, "Group", "Choir")
      :count => type_in_cell(tab, 1, "Reception adults", "9")
      :delete | :paste | :undo => {
        tab.click(cell(1, "Reception adults"))
        if change == :paste {
          tab.paste(css("[role=grid]"), "7\t1\tNo")
        } else {
          tab.press(if change == :undo { "ctrl+z" } else { "Delete" })
        }
      }
    }

    expect tab.stored(:local, "wedding") != before and totals(tab) == totals(other)
    expect names(tab) == expected
    catch_up(tab)
    expect names(tab) == names(other)
  }
}

test "a row that stays counts as shown for the ticks and the heading's box, until the sort changes" {
  tab = open_wedding()
  toggle_filter(tab, "Replies", "Waiting")
  for control in ["Cruz, Reception: Unknown", "Select all rows shown"] { tab.click(control) }
  expect selection_summary(tab) == ["Added by Cruz", "$310.00", "$310.00"]
  tab.click("Select all rows shown")
  expect selection_summary(tab) == []
  for control in ["Select Cruz", role(:button, "Household")] { tab.click(control) }
  expect names(tab) == []
  expect selection_summary(tab)
    == ["Added by Cruz", "1 hidden by the search or filters", "$310.00", "$310.00"]
}

test "while rows stay, households that are added, removed or brought back still come and go" {
  tab = open_wedding()
  tab.click(role(:button, "Household"))
  type_in_cell(tab, 1, "Household", "Zed")
  tab.click("Paste a list")
  tab.type("List", "Adams, 1\nBose, 1")
  tab.click("Add them")
  expect names(tab) == ["Adams", "Zed", "Berg", "Bose", "Cruz"]
  for control in ["Select Bose", "Remove from the list", "Shuttle for Cruz"] { tab.click(control) }
  expect names(tab) == ["Adams", "Zed", "Berg", "Cruz"]
  for _ in 0..2 { tab.click("Undo") }
  expect names(tab) == ["Adams", "Zed", "Berg", "Bose", "Cruz"]
}

test "a new filter or search shows its first rows" {
  tab = open_tab("/")
  tab.scroll_by(css(".data-grid"), 0.0, 2000.0)
  arrange(tab, each(Arrangement.filtered("Replies", "Replied"), Arrangement.searched("a")))
  expect tab.bounding_box(cell(1, "Household")).y > tab.bounding_box(css(".data-grid")).y
}

fn expect_just_cruz_ticked(tab: BrowserTab) {
  expect names(tab) == ["Cruz"] and totals(tab) == ["$1,295.00", "$1,295.00"]
  expect selection_summary(tab) == ["Added by Cruz", "$310.00", "$310.00"]
}

test "a row that stays, and its tick, outlast a visit to another tab and a change to a phone" {
  tab = open_wedding()
  toggle_filter(tab, "Replies", "Waiting")
  for control in ["Select Cruz", "Cruz, Reception: Unknown"] { tab.click(control) }
  expect totals(tab) == ["$1,295.00", "$1,295.00"]

  for control in ["Vendors", "Guests"] { tab.click(control) }
  expect_just_cruz_ticked(tab)

  tab.resize(390, 800)
  tab.click(role(:button, "Brunch"))
  expect_just_cruz_ticked(tab)
}
