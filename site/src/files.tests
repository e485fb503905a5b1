import json
import test_tabs { BrowserTab, css, open_tab, wait }
import ./helpers { first_totals, open_wedding, small_wedding, totals }

with test_tabs

test "a backup brings back the plan as it was" {
  tab = open_wedding()
  for control in ["Save a backup", "Shuttle for Berg"] { tab.click(control) }
  expect totals(tab) != first_totals
  tab.add_file("backup.json", "application/json", tab.downloads()[0].body)
  tab.type(css("input[type=file]"), "backup.json")
  tab.click("Open")
  expect totals(tab) == first_totals
}

test "a backup from before a deadline locks at its own count" {
  backup = json.encode(small_wedding())
  wait(48h)
  tab = open_tab("/")
  tab.add_file("backup.json", "application/json", backup.bytes)
  tab.type(css("input[type=file]"), "backup.json")
  for control in ["Open", "Berg, Reception: Yes"] { tab.click(control) }
  expect totals(tab) == ["$985.00", "$985.00"]
}

test "any other file is refused" {
  tab = open_wedding()
  tab.add_file("other.json", "application/json", "\{}".bytes)
  tab.type(css("input[type=file]"), "other.json")
  expect tab.is_visible("That file isn't a backup from this page.") and totals(tab) == first_totals
}

test "the guest list downloads for a spreadsheet" {
  tab = open_wedding()
  for control in ["Plan", "Download the guest list"] { tab.click(control) }
  expect tab.downloads()[0].text().lines()[1] == "Abara,Family,Yes,0,0,Unknown,2,1,Yes,2,0,Yes"
}

test "a damaged save is reported" {
  tab = open_wedding()
  tab.store(:local, "wedding", "damaged")
  expect tab.has_text(css(".alert"), "couldn't be read")
}

test "a passing deadline doesn't overwrite a damaged save" {
  set_time_limit(3m)
  tab = open_wedding()
  tab.store(:local, "wedding", "damaged")
  if each(false, true) { tab.reload() }
  wait(24h * 7)
  expect tab.stored(:local, "wedding") == "damaged"
}

test "a backup's households don't take over the last plan's ticks" {
  tab = open_tab("/")
  tab.click("Select Nani Rao")
  tab.add_file("backup.json", "application/json", json.encode(small_wedding()).bytes)
  tab.type(css("input[type=file]"), "backup.json")
  tab.click("Open")
  expect totals(tab) == first_totals and tab.texts(css(".selection h2")) == []
}

test "the last good plan isn't called the example when its save is damaged" {
  tab = open_wedding()
  tab.store(:local, "wedding", "damaged")
  expect totals(tab) == first_totals and not tab.has_text(css(".alert"), "example")
  tab.reload()
  expect tab.has_text(css(".alert"), "example")
}

test "a second change that can't be stored is reported too" {
  tab = open_wedding()
  tab.set_storage_full(true)
  tab.click("Cruz, Reception: Unknown")
  tab.click("Dismiss")
  tab.click("Cruz, Reception: Yes")
  expect tab.screen().contains("couldn't be saved")
}

type Mishap = nothing | storage_fills | save_is_damaged | storage_fills_and_clears

test "the page warns, and asks before it closes, just when closing would lose the plan" {
  set_time_limit(2m)
  tab = open_wedding()
  match each(Mishap.all) {
    :nothing => {}
    :storage_fills => tab.set_storage_full(true)
    :save_is_damaged => tab.store(:local, "wedding", "damaged")
    :storage_fills_and_clears => {
      tab.set_storage_full(true)
      tab.click("Shuttle for Berg")
      tab.set_storage_full(false)
    }
  }

  if each(false, true) { tab.click("Cruz, Reception: Unknown") }
  (shown, warned) = (totals(tab), tab.screen().contains("Save a backup before you close"))
  tab.reload()
  is_lost = totals(tab) != shown
  expect warned == is_lost and tab.browser_messages().has("Leave site?") == is_lost
}

fn choose_backup(tab: BrowserTab, backup: Str) {
  tab.add_file("backup.json", "application/json", backup.bytes)
  tab.type(css("input[type=file]"), "backup.json")
}

// The locks that the question gives for now, and for once the backup is open.
fn listed(tab: BrowserTab) -> (List<Text>, List<Text>) {
  (
    tab.texts(css(`[aria-label="Locked now"] li`)),
    tab.texts(css(`[aria-label="Locked once it's open"] li`)),
  )
}

test "the question shows a guarantee that a backup would lower" {
  set_time_limit(2m)
  tab = open_wedding()
  for control in ["Save a backup", "Cruz, Reception: Unknown"] { tab.click(control) }
  wait(48h)
  expect totals(tab) == ["$1,295.00", "$1,295.00"]
  (backup, saved) = (tab.downloads()[0].text(), tab.stored(:local, "wedding"))

  choose_backup(tab, backup)
  expect listed(tab) == (["Caterer 4 adults, 1 child"], ["Caterer 3 adults, 1 child"])
  tab.click("Cancel")
  expect totals(tab) == ["$1,295.00", "$1,295.00"] and tab.stored(:local, "wedding") == saved

  choose_backup(tab, backup)
  tab.click("Open")
  expect totals(tab) == first_totals
}
