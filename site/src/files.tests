import json
import test_tabs { BrowserTab, css, open_tab, wait }
import ./helpers {
  choose_backup, in_days, open_plan, open_wedding, restore_backup, small_totals, small_wedding,
  totals,
}
import ./rules/guests { Count }
import ./rules/vendors { Deadline, Vendor }

with test_tabs

test "a backup brings back the plan as it was" {
  tab = open_wedding()
  for control in ["Save a backup", "Shuttle for Berg"] { tab.click(control) }
  expect totals(tab) != small_totals
  restore_backup(tab, tab.downloads()[0].text())
  expect totals(tab) == small_totals
}

test "a backup from before a deadline locks at its own count" {
  backup = json.encode(small_wedding())
  wait(48h)
  tab = open_tab("/")
  restore_backup(tab, backup)
  tab.click("Berg, Reception: Yes")
  expect totals(tab) == ["$985.00", "$985.00"]
}

test "any other file is refused" {
  tab = open_wedding()
  choose_backup(tab, "\{}")
  expect tab.is_visible("That file isn't a backup from this page.") and totals(tab) == small_totals
}

test "the guest list downloads for a spreadsheet" {
  tab = open_wedding()
  for control in ["Plan", "Download the guest list"] { tab.click(control) }
  expect tab.downloads()[0].text().lines()[1] == "Abara,Family,Yes,0,0,Unknown,2,1,Yes,2,0,Yes"
}

test "a damaged save is reported" {
  tab = open_wedding()
  tab.store(:local, "wedding", "damaged")
  expect tab.has_text(css(".alert"), "couldn't be read")
}

test "a passing deadline doesn't overwrite a damaged save" {
  set_time_limit(3m)
  tab = open_wedding()
  tab.store(:local, "wedding", "damaged")
  if each(false, true) { tab.reload() }
  wait(24h * 7)
  expect tab.stored(:local, "wedding") == "damaged"
}

test "a backup's households don't take over the last plan's ticks" {
  tab = open_tab("/")
  tab.click("Select Nani Rao")
  restore_backup(tab, json.encode(small_wedding()))
  expect totals(tab) == small_totals and tab.texts(css(".selection h2")) == []
}

test "the last good plan isn't called the example when its save is damaged" {
  tab = open_wedding()
  tab.store(:local, "wedding", "damaged")
  expect totals(tab) == small_totals and not tab.has_text(css(".alert"), "example")
  tab.reload()
  expect tab.has_text(css(".alert"), "example")
}

test "a second change that can't be stored is reported too" {
  tab = open_wedding()
  tab.set_storage_full(true)
  tab.click("Cruz, Reception: Unknown")
  tab.click("Dismiss")
  tab.click("Cruz, Reception: Yes")
  expect tab.screen().contains("couldn't be saved")
}

type Mishap = nothing | storage_fills | save_is_damaged | storage_fills_and_clears

test "the page warns, and asks before it closes, just when closing would lose the plan" {
  set_time_limit(2m)
  tab = open_wedding()
  match each(Mishap.all) {
    :nothing => {}
    :storage_fills => tab.set_storage_full(true)
    :save_is_damaged => tab.store(:local, "wedding", "damaged")
    :storage_fills_and_clears => {
      tab.set_storage_full(true)
      tab.click("Shuttle for Berg")
      tab.set_storage_full(false)
    }
  }

  if each(false, true) { tab.click("Cruz, Reception: Unknown") }
  (shown, warned) = (totals(tab), tab.screen().contains("Save a backup before you close"))
  tab.reload()
  is_lost = totals(tab) != shown
  expect warned == is_lost and tab.browser_messages().has("Leave site?") == is_lost
}

// The locks that the question gives for now, and for once the backup is open.
fn listed(tab: BrowserTab) -> (List<Text>, List<Text>) {
  (
    tab.texts(css(`[aria-label="Locked now"] li`)),
    tab.texts(css(`[aria-label="Locked once it's open"] li`)),
  )
}

test "the question shows a guarantee that a backup would lower" {
  set_time_limit(2m)
  tab = open_wedding()
  for control in ["Save a backup", "Cruz, Reception: Unknown"] { tab.click(control) }
  wait(48h)
  expect totals(tab) == ["$1,295.00", "$1,295.00"]
  (backup, saved) = (tab.downloads()[0].text(), tab.stored(:local, "wedding"))

  choose_backup(tab, backup)
  expect listed(tab) == (["Caterer 4 adults, 1 child"], ["Caterer 3 adults, 1 child"])
  tab.click("Cancel")
  expect totals(tab) == ["$1,295.00", "$1,295.00"] and tab.stored(:local, "wedding") == saved

  restore_backup(tab, backup)
  expect totals(tab) == small_totals
}

fn wedding_with_deadlines(caterer: Deadline, coach: Deadline) -> Plan {
  var changed = small_wedding()
  changed.put_vendor(Vendor { ..changed.vendors[0], deadline: caterer })
  changed.put_vendor(Vendor { ..changed.vendors[2], deadline: coach })
  changed
}

fn locks_in_vendor_list(tab: BrowserTab) -> List<Text> {
  (names, counts) = (tab.texts(css("tr:has(.locked) .row-link")), tab.texts(css(".locked small")))
  List.filled_by(names.size, i => "{names[i]} {counts[i]}")
}

// What can happen while the question waits. The page has yet to notice the last two.
type Meanwhile = nothing | midnight | lock_elsewhere | midnight_just_now | unheard_lock_elsewhere

test "a backup opens only once the question has listed the locks from before and after" {
  set_time_limit(3m)
  meanwhile = each(Meanwhile.all)
  open_tab("/").close()  // After a wait before the first tab, the page's clock runs ahead.
  wait(Clock.now().round_up(24h) - Clock.now() - 30s)
  (tonight, locked) = (Deadline.due(in_days(0)), Deadline.locked(in_days(-1), Count { adults: 7 }))
  (current, backup) = each(
    (wedding_with_deadlines(:open, :open), wedding_with_deadlines(tonight, locked)),
    (wedding_with_deadlines(locked, tonight), wedding_with_deadlines(:open, :open)),
  )
  elsewhere = json.encode(wedding_with_deadlines(locked, locked))
  tab = open_plan(current)
  tab.click("Vendors")
  choose_backup(tab, json.encode(backup))
  match meanwhile {
    :nothing => {}
    :midnight => wait(1m)
    :lock_elsewhere => tab.store(:local, "wedding", elsewhere)
    :midnight_just_now => wait(Clock.now().round_up(24h) - Clock.now() + 10ms)
    :unheard_lock_elsewhere => tab.store(:local, "wedding", elsewhere, is_heard: false)
  }

  if meanwhile is :midnight_just_now | :unheard_lock_elsewhere {
    tab.click("Open")
    expect tab.has_text(css(".toast"), "The guarantees have just changed")
  }

  (now, once_open) = listed(tab)
  expect now == locks_in_vendor_list(tab)
  tab.click("Open")
  expect once_open == locks_in_vendor_list(tab) and once_open != now
}

test "with no lock on either side, the question says nothing of them" {
  tab = open_wedding()
  choose_backup(tab, json.encode(small_wedding()))
  expect tab.texts(css("dialog"))
    == ["Open Our wedding? It replaces the plan that's open now. Cancel Open"]
  expect tab.is_focused("Cancel")
  tab.press("escape")
  expect tab.count(css("dialog")) == 0 and tab.is_disabled("Undo")
}
