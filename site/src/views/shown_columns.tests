import test_tabs { BrowserTab, css, open_tab, role }
import ../helpers { cell, names, open_wedding, toggle_filter, totals, type_in_cell }

with test_tabs

fn is_within_grid(tab: BrowserTab, target: Str) -> Bool {
  (frame, box) = (tab.bounding_box(css(".data-grid")), tab.bounding_box(target))
  frame.x <= box.x and box.x + box.width <= frame.x + frame.width + 1.0
}

test "a phone shows a household's name, reply and Adds together" {
  tab = open_tab("/")
  tab.resize(390, 800)
  for target in [cell(3, "Household"), "Nani Rao, Reception: Yes", cell(3, "Adds")] {
    expect is_within_grid(tab, target)
  }

  tab.click(role(:button, "Brunch"))
  for target in [cell(3, "Household"), "Nani Rao, Brunch: Unknown", cell(3, "Adds")] {
    expect is_within_grid(tab, target)
  }
}

test "on any phone and for any event, the names, replies and Adds are a laptop's, and all in sight" {
  set_time_limit(2m)
  tab = open_tab("/")
  for occasion in Event.all {
    labels: List<Text> = ["Household", "{occasion.short_label} reply", "Adds"]
    cells = [1, 4, 7].flat_map(row => labels.map(label => cell(row, label)))
    tab.resize(1280, 800)
    expected = cells.map(it => tab.texts(it))
    for width in [360, 390, 430, 667] {
      tab.resize(width, 800)
      expect not tab.overflows_horizontally(css(".data-grid"))
      tab.click(role(:button, occasion.short_label))
      expect cells.map(it => tab.texts(it)) == expected
      expect cells.all(it => is_within_grid(tab, it))
      expect not tab.overflows_horizontally(cell(2, "Household"))
      expect not tab.overflows_horizontally(cell(1, "Adds"))
        and not tab.overflows_horizontally(css("html"))
    }
  }
}

test "a phone can still search and filter by group, keep ticks, reply and type" {
  tab = open_wedding()
  tab.click("Select Abara")
  tab.resize(390, 800)
  tab.type("Search", "Work")
  expect names(tab) == ["Berg", "Cruz"]
  tab.type("Search", "")
  tab.click(role(:button, "Brunch"))
  expect tab.is_checked("Select Abara")
  tab.click("Clear selection")
  toggle_filter(tab, "Group", "Work")
  expect names(tab) == ["Berg", "Cruz"]

  for control in [role(:button, "Reception"), "Cruz, Reception: Unknown", "All columns"] {
    tab.click(control)
  }

  type_in_cell(tab, 2, "Reception adults", "3")
  expect totals(tab) == ["$1,515.00", "$1,515.00"]
}

test "turning a phone upright doesn't lose a half-typed count" {
  tab = open_wedding()
  tab.click(cell(3, "Reception adults"))
  tab.press("3")
  tab.resize(390, 800)
  tab.press("enter")
  expect totals(tab) == ["$985.00", "$1,515.00"] and tab.is_visible("All columns")
}
