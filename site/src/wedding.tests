import json
import test_tabs { BrowserTab, css, open_blank_tab, open_tab, wait }
import ./helpers {
  in_days, open_wedding, restore_backup, small_totals, small_wedding, switch_for, totals,
  type_in_cell,
}
import ./rules/vendors { Vendor }

with test_tabs

test "a removal can be undone and redone" {
  tab = open_wedding()
  expect tab.is_disabled("Undo")
  for control in ["Select Berg", "Remove from the list"] { tab.click(control) }
  expect tab.is_visible("Removed 1 household, saving $310 on the high total.")
  tab.click("Undo")
  expect totals(tab) == small_totals
  tab.click("Redo")
  expect totals(tab) == ["$875.00", "$985.00"]
}

test "an edit that triggers tables says so, and the keys undo it" {
  tab = open_wedding()
  type_in_cell(tab, 2, "Reception adults", "4")
  expect tab.count(css(".toast")) == 0
  type_in_cell(tab, 2, "Reception adults", "9")
  expect tab.has_text(css(".toast"), "That takes 2 more tables from Florist, adding $400.")
  for _ in 0..2 { tab.press("ctrl+z") }
  expect totals(tab) == small_totals
}

test "undo can't take back a yes that a deadline has since guaranteed" {
  set_time_limit(2m)
  tab = open_wedding()
  tab.click("Cruz, Reception: Unknown")
  wait(48h)
  expect tab.is_disabled("Undo")
  tab.click("Cruz, Reception: Yes")
  expect totals(tab) == ["$1,095.00", "$1,095.00"]
}

test "undo can't erase another tab's work" {
  (first, second) = (open_wedding(), open_tab("/"))
  first.click("Cruz, Reception: Unknown")
  expect first.is_enabled("Undo")
  second.click("Shuttle for Berg")
  expect first.is_disabled("Undo")
}

// The clock starts at 09:00 UTC on March 1, and the caterer's count is due on March 2.
const until_deadline_ends_in_utc = 39h

// The totals once Berg has said no, with the caterer's count locked and without.
const berg_is_still_charged: List<Text> = ["$985.00", "$985.00"]
const berg_is_let_off: List<Text> = ["$875.00", "$985.00"]

fn reopen_wedding(after: Duration, zone: Str = "UTC") -> BrowserTab {
  open_wedding().close()
  wait(after)
  open_in(zone)
}

fn open_in(zone: Str) -> BrowserTab {
  tab = open_blank_tab()
  tab.set_time_zone(zone)
  tab.visit("/")
  tab
}

fn wait_until_just_after_midnight() { wait(Clock.now().round_up(24h) - Clock.now() + 10ms) }

test "a cancellation after the deadline doesn't lower the caterer's bill" {
  set_time_limit(2m)
  var tab = open_wedding()
  if each(false, true) {
    tab.close()
    wait(48h)
    tab = open_tab("/")
  } else {
    wait(48h)
  }

  tab.click("Berg, Reception: Yes")
  expect totals(tab) == berg_is_still_charged
}

test "a cancellation on the day of the deadline does" {
  set_time_limit(2m)
  tab = open_wedding()
  wait(24h)
  tab.click("Berg, Reception: Yes")
  expect totals(tab) == berg_is_let_off
}

test "a count locks at the device's midnight, west or east of UTC" {
  set_time_limit(3m)
  (zone, until_midnight) = each(("America/Los_Angeles", 47h), ("Asia/Tokyo", 30h))
  (lateness, expected) = each((-2m, berg_is_let_off), (2m, berg_is_still_charged))
  tab = reopen_wedding(until_midnight + lateness, zone)
  tab.click("Berg, Reception: Yes")
  expect totals(tab) == expected
}

// In the next two tests, the click comes before the page's timer has noticed the new day.
test "a cancellation just after midnight doesn't get in ahead of the lock" {
  set_time_limit(2m)
  tab = reopen_wedding(until_deadline_ends_in_utc - 30s)
  tab.click("Select Berg")
  wait_until_just_after_midnight()
  tab.click(each("Berg, Reception: Yes", "Remove from the list"))
  expect totals(tab) == berg_is_still_charged
}

test "an undo or a redo just after midnight doesn't change the guarantee" {
  set_time_limit(2m)
  tab = reopen_wedding(until_deadline_ends_in_utc - 30s)
  for control in ["Cruz, Reception: Unknown", "Berg, Reception: Yes", "Undo", "Vendors"] {
    tab.click(control)
  }

  wait_until_just_after_midnight()
  tab.click(each("Undo", "Redo"))
  expect tab.texts(css(".locked small")) == ["4 adults, 1 child"]
}

test "a change builds on another tab's, even if this tab didn't hear of it" {
  tab = open_wedding()
  var elsewhere = small_wedding()
  elsewhere.put_vendor(Vendor { ..elsewhere.vendors[0], deadline: :due(in_days(-1)) })
  tab.store(:local, "wedding", json.encode(elsewhere), is_heard: false)
  tab.click("Berg, Reception: Yes")
  expect totals(tab) == berg_is_still_charged
}

test "a lock that has been shown holds when the device's date goes back" {
  set_time_limit(2m)
  tab = reopen_wedding(until_deadline_ends_in_utc + each(-1m, 1m))
  wait(3m)
  tab.click("Vendors")
  expect tab.texts(css(".locked small")) == ["3 adults, 1 child"]
  tab.close()

  further_west = open_in("America/Los_Angeles")
  further_west.click("Berg, Reception: Yes")
  expect totals(further_west) == berg_is_still_charged
}

test "two tabs that are open at midnight agree on the lock" {
  first = reopen_wedding(until_deadline_ends_in_utc - 1m)
  second = open_tab("/")
  first.click("Cruz, Reception: Unknown")
  wait(3m)
  second.click("Cruz, Reception: Yes")
  expect totals(first) == ["$1,095.00", "$1,095.00"] and totals(second) == totals(first)
  expect second.is_enabled("Undo")
}

test "a selection's saving follows a lock within a second of midnight" {
  tab = reopen_wedding(until_deadline_ends_in_utc - 10s)
  tab.click("Select Berg")
  expect tab.texts(css(".savings dd")) == ["$110.00", "$310.00"]
  wait_until_just_after_midnight()
  wait(1s)
  expect tab.texts(css(".savings dd")) == ["$0.00", "$310.00"]
}

test "a selection that's made before the page's timer has noticed midnight follows the lock" {
  tab = reopen_wedding(until_deadline_ends_in_utc - 10s)
  wait_until_just_after_midnight()
  tab.click("Select Berg")
  expect tab.texts(css(".savings dd")) == ["$0.00", "$310.00"]
}

fn cents_in(tab: BrowserTab, selector: Str) -> List<Int> {
  tab.texts(css(selector)).map(
    text => text.replace("$", "").replace(",", "").replace(".", "").to_int()
      else panic("it's money")
  )
}

test "whenever a selection is made around midnight, removing it saves what's shown" {
  set_time_limit(2m)
  tab = reopen_wedding(until_deadline_ends_in_utc - 10s)
  wait(Clock.now().round_up(24h) - Clock.now() + each(-1s, 10ms, 1s))
  tab.click("Select Abara")
  wait(each(0s, 2s))
  (before, shown) = (cents_in(tab, ".total"), cents_in(tab, ".savings dd"))
  tab.click("Remove from the list")
  expect cents_in(tab, ".total") == [before[0] - shown[0], before[1] - shown[1]]
}

type Move = add | undo | redo | start_over | open_backup

fn make_move(tab: BrowserTab, move: Move, name: Str) {
  match move {
    :add => {
      tab.click("Paste a list")
      tab.type("List", "{name},1")
      tab.click("Add them")
    }
    :undo => tab.press("ctrl+z")
    :redo => tab.press("ctrl+shift+z")
    :start_over => {
      for control in ["Plan", "New wedding…"] { tab.click(control) }
      tab.type("Couple", name)
      tab.click("Start")
    }
    :open_backup => {
      backup = json.encode(small_wedding()).replace(`"name":"`, `"name":"` + name)
      restore_backup(tab, backup)
    }
  }
}

test "an id never stands for two households or vendors, however the plan is replaced" {
  set_time_limit(3m)
  first_move = each(Move.all)
  tab = open_wedding()
  var names = Map<Int, Text>()
  for i, move in Move.all.flat_map(next => [Move.add, first_move, next]) {
    make_move(tab, move, "N{i}")
    stored = json.decode<Plan>(tab.stored(:local, "wedding") else "")
    for it in stored.households { expect names.get_or_insert(it.id, it.name) == it.name }
    for it in stored.vendors { expect names.get_or_insert(it.id, it.name) == it.name }
  }
}

test "a yes after the deadline is charged for, but doesn't raise the guarantee" {
  tab = reopen_wedding(48h)
  for control in ["Cruz, Reception: Unknown", "Vendors"] { tab.click(control) }
  expect totals(tab) == ["$1,295.00", "$1,295.00"]
  expect tab.texts(css(".locked small")) == ["3 adults, 1 child"]
  for control in ["Guests", "Cruz, Reception: Yes"] { tab.click(control) }
  expect totals(tab) == ["$985.00", "$985.00"]
}

test "calling off an event just after midnight doesn't get in ahead of the lock" {
  set_time_limit(2m)
  tab = reopen_wedding(until_deadline_ends_in_utc - 30s)
  wait_until_just_after_midnight()
  tab.click(switch_for(:reception))
  expect totals(tab) == ["$485.00", "$485.00"]
}
