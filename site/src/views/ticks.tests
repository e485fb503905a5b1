import json
import test_tabs
import ../helpers {
  cell, names, open_wedding, selection_summary, small_wedding, toggle_filter, totals,
}
import ../rules/estimate { Estimate }
import ../rules/guests { Outlook }
import ../rules/plan { Plan }

with test_tabs

test "households can be gathered from two searches, and removed together" {
  tab = open_wedding()
  for name in ["Berg", "Cruz"] {
    tab.type("Search", name)
    tab.click("Select {name}")
  }

  expect selection_summary(tab)
    == ["Added by 2 households", "1 hidden by the search or filters", "$110.00", "$420.00"]
  tab.click("Remove from the list")
  tab.type("Search", "")
  expect names(tab) == ["Abara"] and totals(tab) == ["$875.00", "$875.00"]
}

test "the heading's box ticks and unticks only the rows that match" {
  tab = open_wedding()
  tab.click("Select Abara")
  toggle_filter(tab, "Group", "Work")
  tab.click("Select all rows shown")
  expect selection_summary(tab)
    == ["Added by 3 households", "1 hidden by the search or filters", "$885.00", "$1,195.00"]
  tab.click("Select all rows shown")
  expect selection_summary(tab)
    == ["Added by Abara", "1 hidden by the search or filters", "$575.00", "$775.00"]
}

// With Waiting checked, a reply moves Cruz in or out of the filter.
type Move = tick | heading | clear | search | filter_work | filter_waiting | reply | sort

// The saving is found by removing them, and is in whole dollars in the small wedding.
fn expected_summary(whole: Plan, ticked: Set<Text>, shown: [Text]) -> List<Text> {
  chosen = whole.households.filter(it => ticked.has(it.name))
  if chosen.is_empty() { return [] }
  var lines: List<Text> = [
    if chosen is [only] { "Added by {only.name}" } else { "Added by {chosen.size} households" },
  ]
  hidden = chosen.count(it => not shown.has(it.name))
  if hidden > 0 { lines.push("{hidden} hidden by the search or filters") }

  var rest = copy whole
  rest.remove_households(Set.of(chosen.map(it => it.id)))
  for outlook in Outlook.all {
    saved = Estimate(whole, outlook).total() - Estimate(rest, outlook).total()
    lines.push("${(saved / 100).with_commas()}.00")
  }

  lines
}

test "after any two moves, only boxes and Clear have changed the ticks, and all are priced" {
  set_time_limit(3m)
  first_move = each(Move.all)
  tab = open_wedding()
  var whole = small_wedding(), ticked = Set<Text>()
  for i, move in Move.all.flat_map(next => [Move.tick, first_move, next]) {
    before = names(tab)
    match move {
      :tick => if before.get(i / 3 % max(1, before.size)) is some(name) {
        tab.click("Select {name}")
        if ticked.has(name) { ticked.swap_remove(name) } else { ticked.add(name) }
      }
      :heading => if not before.is_empty() {
        tab.click("Select all rows shown")
        had_all = before.all(name => ticked.has(name))
        for name in before {
          if had_all { ticked.swap_remove(name) } else { ticked.add(name) }
        }
      }
      :clear => if ticked.size > 0 {
        tab.click("Clear selection")
        ticked = Set()
      }
      :search => tab.type("Search", ["Cruz", "", "Nobody", "b", ""][i % 5])
      :filter_work => toggle_filter(tab, "Group", "Work")
      :filter_waiting => toggle_filter(tab, "Replies", "Waiting")
      :reply => {
        seen = copy whole.households[2]
        var typed = copy seen
        typed.reception.reply = if seen.owes_reply() { :yes } else { :unknown }
        whole.edit_household(seen, typed)
        tab.store(:local, "wedding", json.encode(whole))
      }
      :sort => tab.click("Household")
    }

    shown = names(tab)
    expect selection_summary(tab) == expected_summary(whole, ticked, shown)
    for name in shown { expect tab.is_checked("Select {name}") == ticked.has(name) }
  }
}

test "Space and a Shift-click make ticks that outlast a search and a visit to another tab" {
  tab = open_wedding()
  tab.click(cell(1, "Household"))
  tab.press("space")
  tab.key_down("shift")
  tab.click("Select Cruz")
  tab.key_up("shift")
  tab.type("Search", "Nobody")
  for control in ["Vendors", "Guests"] { tab.click(control) }
  expect selection_summary(tab)
    == ["Added by 3 households", "3 hidden by the search or filters", "$885.00", "$1,195.00"]
}

test "a hidden household that leaves the plan isn't ticked if it comes back" {
  tab = open_wedding()
  tab.click("Select Abara")
  tab.type("Search", "Berg")
  var without = small_wedding()
  without.remove_households(Set.of([without.households[0].id]))
  for elsewhere in [without, small_wedding()] {
    tab.store(:local, "wedding", json.encode(elsewhere))
    expect selection_summary(tab) == []
  }
}

test "a change to the search that finds the same rows keeps their ticks" {
  tab = open_wedding()
  tab.click("Select Berg")
  for key in ["space", "b", "space", "backspace", "e"] {
    tab.press_in("Search", key)
    expect tab.is_checked("Select Berg") and tab.is_visible("Added by Berg")
  }
}
