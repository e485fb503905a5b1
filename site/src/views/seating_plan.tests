import test_tabs { BrowserTab, css }
import ../helpers { in_days, open_wedding, set_term, switch_for, type_in_cell }

with test_tabs

// How many seats are drawn as taken by a yes, taken by an unknown, and spare.
fn dots(tab: BrowserTab, drawing: Str) -> List<Int> {
  ["yes", "unknown", "spare"].map(kind => tab.count(css("{drawing} .seat-{kind}")))
}

test "every guest has a seat in the drawing" {
  tab = open_wedding()
  expect tab.texts(css("figcaption"))
    == ["2 tables for 5 guests Florist · 3 spare seats", "1 bus for 3 riders Coach · 0 spare seats"]
  expect dots(tab, ".round-table") == [4, 1, 3] and dots(tab, ".bus") == [3, 0, 0]
  expect dots(tab, ".lone") == [0, 1, 3]
  tab.click("Say no")
  expect dots(tab, ".round-table") == [4, 0, 0]
}

test "a huge party draws only the last tables" {
  tab = open_wedding()
  type_in_cell(tab, 2, "Reception adults", "996")
  expect tab.count(css(".round-table")) == 48
    and tab.has_text(css("figure:has(.round-table)"), "250 tables")
}

test "a called-off event keeps just the tables that were guaranteed, with nobody at them" {
  tab = open_wedding()
  set_term(tab, "Florist", "Final count due", "{in_days(-1)}")
  for control in ["Guests", switch_for(:reception)] { tab.click(control) }
  expect tab.texts(css("figcaption"))
    == ["1 table for 0 guests Florist · Called off", "0 buses for 0 riders Coach · Called off"]
  expect dots(tab, ".round-table") == [0, 0, 4] and dots(tab, ".bus") == [0, 0, 0]
}
