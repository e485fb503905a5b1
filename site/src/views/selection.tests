import test_tabs { BrowserTab, css, open_tab, wait }
import ../helpers { in_days, names, open_plan, open_wedding, small_wedding, totals, type_in_cell }
import ../rules/example
import ../rules/plan { no_id }
import ../rules/vendors { Vendor }

with test_tabs

test "removing a selection takes off just what it was said to add" {
  tab = open_wedding()
  tab.click("Select Abara")
  tab.click("Select Cruz")
  expect tab.is_visible("Added by 2 households")
  expect tab.texts(css(".savings dd")) == ["$575.00", "$885.00"]
  expect tab.texts(css(".effects li")) == [
    "Caterer $385.00",
    "Florist 1 more table $200.00",
    "Coach 1 more bus $300.00",
    "Cafe Covered by the minimum spend $0.00",
  ]

  tab.click("Remove from the list")
  expect totals(tab) == ["$410.00", "$410.00"]
  expect names(tab) == ["Berg"] and tab.count(css(".savings")) == 0
}

test "a selection warns of the table that its one guest triggers" {
  tab = open_wedding()
  tab.click("Select Berg")
  expect tab.texts(css(".selection .caution"))
    == ["They tip Florist from 1 table to 2. Table 2 is for just one guest."]
  tab.click("Say no")
  expect tab.texts(css(".selection .caution")) == ["One more guest needs another table."]
}

test "a selection follows a change to one of its households" {
  tab = open_wedding()
  tab.click("Select Cruz")
  expect tab.texts(css(".savings dd")) == ["$0.00", "$310.00"]
  tab.click("Cruz, Reception: Unknown")
  expect tab.texts(css(".savings dd")) == ["$310.00", "$310.00"]
  tab.click("Cruz, Reception: Yes")
  expect tab.is_visible("No vendor is counting on them.")
}

test "a guaranteed place saves nothing" {
  tab = open_tab("/")
  tab.click("Select Nani Rao")
  expect tab.texts(css(".effects li"))[0] == "Osteria Lume Covered by the guaranteed count $0.00"
}

test "each row says what it adds, and whether that includes a table or a bus" {
  tab = open_wedding()
  expect tab.texts(css("td .adds .money")) == ["$775.00", "$310.00", "$310.00"]
  expect tab.count(css("td [aria-label='Needs an extra table']")) == 3
  tab.click("Say no")
  expect tab.texts(css("td .adds .money")) == ["$575.00", "$110.00", "$0.00"]
  expect tab.count(css("td [aria-label='Needs an extra table']")) == 0
  expect tab.count(css("td [aria-label='Needs an extra bus']")) == 1
}

test "the tables in a warning are the ones that removing the selection frees" {
  tab = open_wedding()
  type_in_cell(tab, 2, "Reception adults", "9")
  tab.click("Select Berg")
  expect tab.texts(css(".selection .caution"))
    == ["They tip Florist from 1 table to 4. Table 4 is for just one guest."]
  tab.click("Remove from the list")
  expect tab.texts(css("figcaption strong")) == ["1 table for 4 guests", "1 bus for 3 riders"]
}

test "a minimum spend can cover just part of what a selection uses" {
  tab = open_wedding()
  type_in_cell(tab, 1, "Brunch adults", "7")
  tab.click("Select Abara")
  expect tab.texts(css(".effects li")).last() == "Cafe Partly covered by the minimum spend $40.00"
}

test "400 households are all priced and removed, though few of their rows are drawn" {
  set_time_limit(2m)
  var large = small_wedding()
  for _ in 0..397 { large.add_household(copy large.households[1]) }
  tab = open_plan(large)

  // There are 400 adults who said yes, a child and an unknown, at 101 tables.
  expect totals(tab) == ["$64,655.00", "$64,765.00"]
  tab.click("Select all rows shown")
  for search in ["Cruz", "Berg"] { tab.type("Search", search) }
  expect tab.texts(css(".savings dd")) == ["$64,555.00", "$64,665.00"]
  tab.click("Remove from the list")
  expect totals(tab) == ["$100.00", "$100.00"]
}

fn tick_two_on_a_laptop() -> BrowserTab {
  tab = open_tab("/")
  tab.resize(1280, 800)
  for control in ["Select Nani Rao", "Select The Mehtas"] { tab.click(control) }
  tab
}

test "the notice about one more table leaves Remove from the list in sight" {
  tab = tick_two_on_a_laptop()
  tab.scroll_by(css(".data-table"), 0.0, 400.0)
  tab.click("Uncle Frank, Reception: No")
  expect tab.has_text(css(".toast"), "1 more table")
  button = tab.bounding_box("Remove from the list")
  expect not button.overlaps(tab.bounding_box(css(".toast"))) and button.y + button.height <= 800.0
  tab.click("Remove from the list")
  expect tab.has_text(css(".toast"), "Removed 2 households")
}

test "no pile of notices touches the selection, whatever the window's size and scroll" {
  set_time_limit(2m)
  tab = open_wedding()
  tab.click("Select Abara")
  for tables in 2..=10 { type_in_cell(tab, 2, "Reception adults", "{tables * 4}") }
  for (width, height) in [
    (1920, 1080), (1280, 800), (1263, 800), (820, 1180), (1200, 1900), (844, 390), (390, 800),
  ] {
    tab.resize(width, height)
    for control in ["Plan", "Say no", "Search", "Remove from the list"] {
      tab.focus(control)
      expect tab.count(css(".toast")) == 9
      expect not tab.bounding_box(css(".toasts")).overlaps(tab.bounding_box(css(".selection")))
    }
  }
}

test "notices leave their corner just while the selection is shown, even over a form" {
  tab = open_wedding()
  tab.resize(1280, 800)
  type_in_cell(tab, 2, "Reception adults", "9")
  in_corner = tab.bounding_box(css(".toast")).x
  for (control, is_moved) in [
    ("Select Abara", true), ("Edit", true), ("Cancel", true), ("Vendors", false), ("Guests", true),
    ("Clear selection", false),
  ] {
    tab.click(control)
    expect (tab.bounding_box(css(".toast")).x != in_corner) == is_moved
  }
}

// How many of the matches can be seen from top to bottom, above the panel's footer.
fn count_whole(tab: BrowserTab, selector: Str) -> Int {
  if tab.count(css(selector)) == 0 { return 0 }
  (top, bottom) =
    (tab.bounding_box(css(".selection")).y, tab.bounding_box(css(".selection footer")).y)
  tab.bounding_boxes(css(selector))
    .count(box => box.y >= top and box.y + box.height <= bottom + 1.0)
}

test "on a laptop, two households' panel shows three vendors whole" {
  tab = tick_two_on_a_laptop()
  expect count_whole(tab, ".effects li") >= 3
}

fn expect_a_sign_of_what_follows(tab: BrowserTab) {
  sign = tab.texts(css(".selection .more")).join("")
  for (selector, noun) in [(".effects li", "vendor"), (".selection .caution", "warning")] {
    cut = tab.count(css(selector)) - count_whole(tab, selector)
    expect if cut > 0 { sign.contains("{cut} more {noun}") } else { not sign.contains(noun) }
  }
}

test "however crowded the panel is, a laptop shows three vendors, and any window says what follows" {
  set_time_limit(3m)
  var crowded = example.wedding(in_days(0))
  more_florists = each(0, 3)
  for _ in 0..more_florists {
    crowded.put_vendor(Vendor { ..crowded.vendors[3], id: no_id })
  }

  tab = open_plan(crowded)
  tab.resize(1280, 800)
  tab.click("Leela & Sam Nair, Reception: No")
  type_in_cell(tab, 7, "Reception adults", "1")  // A lone guest makes the warnings longer.
  for control in ["Select Priya & Dev Kapoor", "Select The Mehtas", "Select all rows shown"] {
    tab.click(control)
    for search in ["Zoe", ""] {
      tab.type("Search", search)
      expect count_whole(tab, ".effects li") >= 3
      expect_a_sign_of_what_follows(tab)

      // More florists lengthen the reception's card, and so the page.
      last = tab.bounding_box(
        css(if more_florists == 0 { ".selection" } else { ".effects li:nth-child(3)" })
      )
      expect last.y + last.height <= 800.0
    }
  }

  for (width, height) in [(1920, 1600), (820, 1180), (390, 800), (1280, 800)] {
    tab.resize(width, height)
    expect_a_sign_of_what_follows(tab)
  }

  for _ in 0..5 {
    if tab.count(css(".selection .more")) > 0 { tab.click(css(".selection .more")) }
    wait(1s)
  }

  expect tab.count(css(".selection .more")) == 0
}
