import test_tabs { BrowserTab, css, open_tab, role, wait }
import ../helpers { in_days, open_wedding, small_totals, totals }

with test_tabs

test "a new vendor joins the totals" {
  tab = open_wedding()
  for control in ["Vendors", "Add vendor"] { tab.click(control) }
  tab.type("Name", "Linens")
  tab.type("Charged", "Per table")
  tab.type("Price per table", "400.50")
  tab.type("Seats per table", "2")
  tab.type("Minimum spend", "1,000")
  tab.type("Service charge", "12.5")
  tab.click("Save")
  expect totals(tab) == ["$2,110.00", "$2,646.69"]
}

test "a form with a mistake stays open, and canceling it changes nothing" {
  tab = open_wedding()
  tab.click("Vendors")
  for (field, text) in [
    ("Name", "  "), ("Price per adult", ""), ("Minimum spend", "-5"), ("Service charge", "101"),
  ] {
    tab.click("Edit terms")
    tab.type(field, text)
    tab.click("Save")
    tab.click("Cancel")
    expect totals(tab) == small_totals
  }
}

test "a typed guarantee holds the bill up until the deadline is moved on" {
  tab = open_wedding()
  for control in ["Vendors", "Edit terms"] { tab.click(control) }
  tab.type("Final count due", "{in_days(-1)}")
  tab.type("Guaranteed adults", "6")
  tab.click("Save")
  expect totals(tab) == ["$1,315.00", "$1,515.00"] and tab.is_visible("6 adults, 1 child")

  tab.click("Edit terms")
  tab.type("Final count due", "{in_days(5)}")
  tab.click("Save")
  expect totals(tab) == small_totals
}

test "vendors can be removed until there are none" {
  tab = open_wedding()
  for control in ["Vendors", role(:button, "Coach"), "Remove vendor", "Remove"] {
    tab.click(control)
  }

  expect totals(tab) == ["$685.00", "$995.00"]
  for _ in 0..3 {
    tab.click("Remove vendor")
    tab.click("Remove")
  }

  expect totals(tab) == ["$0.00", "$0.00"] and tab.is_visible("There are no vendors yet.")
}

test "a form that's left open past the deadline doesn't undo the lock" {
  set_time_limit(2m)
  tab = open_wedding()
  for control in ["Vendors", "Edit terms"] { tab.click(control) }
  tab.type("Price per adult", "200")
  wait(40h)
  open_tab("/").click("Berg, Reception: Yes")
  tab.click("Save")
  expect totals(tab) == ["$1,315.00", "$1,315.00"] and tab.is_visible("3 adults, 1 child")
}

test "a price that's only a space doesn't lose the rest of the form" {
  tab = open_wedding()
  for control in ["Vendors", "Add vendor"] { tab.click(control) }
  tab.type("Name", "Cake")
  tab.type("Price per adult", " ")
  tab.click("Save")
  expect tab.is_visible("New vendor") and tab.value("Name") == "Cake"
}

test "renaming a vendor doesn't lift a lock that another tab has made meanwhile" {
  (first, second) = (open_wedding(), open_tab("/"))
  for tab in [first, second] {
    for control in ["Vendors", "Edit terms"] { tab.click(control) }
  }

  second.type("Final count due", "{in_days(-1)}")
  second.type("Guaranteed adults", "6")
  second.click("Save")
  first.type("Name", "Cook")
  first.click("Save")
  expect totals(first) == ["$1,315.00", "$1,515.00"] and first.is_visible(role(:button, "Cook"))
}

fn edit_locked_caterer() -> BrowserTab {
  tab = open_wedding()
  for control in ["Vendors", "Edit terms"] { tab.click(control) }
  tab.type("Final count due", "{in_days(-1)}")
  for control in ["Save", "Edit terms"] { tab.click(control) }
  tab
}

test "a guarantee that moves to another event is pointed out, and kept unless another is typed" {
  tab = edit_locked_caterer()
  tab.type("For the", "Brunch")
  expect tab.texts(css(".carryover")) == [
    "The guarantee was for other guests: those invited to the reception. Of those invited to the brunch, 2 adults have said yes. The guarantee stays unless you type another.",
  ]

  if each(false, true) {
    tab.type("Guaranteed adults", "2")
    tab.type("Guaranteed children", "0")
    tab.click("Save")
    expect totals(tab) == ["$820.00", "$1,020.00"]
  } else {
    tab.click("Save")
    expect totals(tab) == ["$985.00", "$1,185.00"]
    expect tab.texts(css(".locked small")) == ["3 adults, 1 child"]
  }
}

test "of the ways of charging, only a bus counts other guests, and a lifted lock needs no note" {
  tab = edit_locked_caterer()
  for basis in ["Per table", "Flat fee"] {
    tab.type("Charged", basis)
    expect tab.count(css(".carryover")) == 0
  }

  tab.type("Charged", "Per shuttle bus")
  expect tab.has_text(
    css(".carryover"),
    "Of those on the shuttle to the reception, 2 adults, 1 child have said yes.",
  )
  tab.type("Final count due", "{in_days(0)}")
  expect tab.count(css(".carryover")) == 0
}

test "a laptop shows the note and Save without scrolling" {
  tab = open_tab("/")
  tab.resize(1280, 800)
  for control in ["Vendors", "Edit terms"] { tab.click(control) }
  tab.type("For the", "Brunch")
  (form, button) = (tab.bounding_box(css("dialog")), tab.bounding_box("Save"))
  expect tab.is_visible(css(".carryover")) and button.y + button.height <= form.y + form.height
}
