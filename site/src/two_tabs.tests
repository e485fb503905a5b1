// Edits that are under way while another tab changes the plan.
import json
import test_tabs { css, open_tab, role }
import ./helpers {
  cell, in_days, names, open_plan, open_wedding, small_wedding, switch_for, toggle_filter, totals,
}
import ./rules/guests { Count, Event }
import ./rules/plan { Plan }
import ./rules/vendors { Vendor }

with test_tabs

test "two tabs keep each other's changes" {
  (first, second) = (open_wedding(), open_tab("/"))
  first.click("Cruz, Reception: Unknown")
  second.click("Shuttle for Berg")
  expect totals(first) == ["$1,595.00", "$1,595.00"] and totals(second) == totals(first)
}

test "a half-typed count doesn't undo a reply from another tab" {
  (first, second) = (open_wedding(), open_tab("/"))
  first.click(cell(3, "Reception adults"))
  first.press("3")
  second.click("Cruz, Reception: Unknown")
  first.press("enter")
  expect totals(first) == ["$1,515.00", "$1,515.00"]
}

// The way to a form, and something new to type in each of its fields.
data Form { way: List<Text>, entries: List<(Text, Text)> }

fn forms() -> List<Form> {
  [
    Form {
      way: ["Select Abara", "Edit"],
      entries: [
        ("Name", "Ada"), (css("[role=combobox]"), "Kin"),
        ("Dinner adults", "3"), ("Dinner children", "4"), ("Dinner reply", "Yes"),
        ("Reception adults", "5"), ("Reception children", "6"), ("Reception reply", "No"),
        ("Brunch adults", "7"), ("Brunch children", "8"), ("Brunch reply", "Unknown"),
      ],
    },
    Form {
      way: ["Vendors", "Edit terms"],
      entries: [
        ("Name", "Cook"), ("For the", "Brunch"), ("Price per adult", "9"), ("Price per child", "8"),
        ("Minimum spend", "7"), ("Service charge", "6"), ("Guaranteed adults", "5"),
        ("Guaranteed children", "4"), ("Final count due", "2027-02-01"), ("Tax", "3.125"),
      ],
    },
    Form {
      way: ["Vendors", role(:button, "Florist"), "Edit terms"],
      entries: [
        ("Price per table", "9"), ("Seats per table", "8"), ("Final count due", "2027-04-01"),
        ("Balance due", "2027-04-02"),
      ],
    },
    Form {
      way: ["Plan", "Name, date and budget…"],
      entries: [("Couple", "A & B"), ("Wedding day", "2027-05-01"), ("Budget", "9")],
    },
  ]
}

test "two tabs that each change half of a form save what one would that changed it all" {
  set_time_limit(3m)
  form = each(forms())
  half = each(0, 1)
  var start = small_wedding()
  start.put_vendor(Vendor { ..start.vendors[0], deadline: :locked(in_days(-1), Count {}) })

  first = open_plan(start)
  for control in form.way { first.click(control) }
  for (field, text) in form.entries { first.type(field, text) }
  first.click("Save")
  expected = first.stored(:local, "wedding")
  expect expected != json.encode(start)

  second = open_plan(start)
  first.reload()
  for tab in [first, second] {
    for control in form.way { tab.click(control) }
  }

  for turn, tab in [first, second] {
    for i, (field, text) in form.entries {
      if (i + half) % 2 == turn { tab.type(field, text) }
    }

    tab.click("Save")
  }

  expect second.stored(:local, "wedding") == expected
}

test "a click in a row keeps a change to it that this tab didn't hear of" {
  tab = open_wedding()
  elsewhere = json.encode(small_wedding()).replace("Cruz", "Diaz")
  tab.store(:local, "wedding", elsewhere, is_heard: false)
  tab.click(each("Cruz, Reception: Unknown", "Shuttle for Cruz"))
  expect names(tab) == ["Abara", "Berg", "Diaz"]
}

test "an edit doesn't bring back a vendor that another tab has removed" {
  (first, second) = (open_wedding(), open_tab("/"))
  for control in ["Vendors", "Edit terms"] { first.click(control) }
  for control in ["Vendors", "Remove vendor", "Remove"] { second.click(control) }
  first.click("Save")
  expect totals(second) == ["$600.00", "$800.00"]
}

test "an edit doesn't land on a stranger in a wedding that another tab has started" {
  (first, second) = (open_wedding(), open_tab("/"))
  for control in ["Vendors", "Edit terms"] { first.click(control) }
  first.type("Minimum spend", "900")

  for control in ["Plan", "New wedding…"] { second.click(control) }
  second.type("Couple", "Ana & Bo")
  for control in ["Start", "Paste a list"] { second.click(control) }
  second.type("List", "A\nB\nC")
  for control in ["Add them", "Vendors", "Add vendor"] { second.click(control) }
  second.type("Name", "Cake")
  second.type("Price per adult", "5")
  for tab in [second, first] { tab.click("Save") }
  expect totals(second) == ["$0.00", "$0.00"]
}

test "a household's form stays open when another tab's change takes its row out of a filter" {
  (first, second) = (open_wedding(), open_tab("/"))
  toggle_filter(first, "Replies", "Waiting")
  for control in ["Select Cruz", "Edit"] { first.click(control) }
  first.type("Reception adults", "3")
  second.click("Cruz, Reception: Unknown")
  first.click("Save")
  expect totals(first) == ["$1,515.00", "$1,515.00"]
}

test "every form keeps its typing, even if another tab empties the plan" {
  form = each(forms())
  tab = open_wedding()
  for control in form.way { tab.click(control) }
  (field, text) = form.entries[0]
  tab.type(field, text)
  tab.store(:local, "wedding", json.encode(Plan(in_days(0))))
  expect tab.value(field) == text
}

test "a form whose household or vendor has gone says so, and stays open" {
  tab = open_wedding()
  for control in each(["Select Berg", "Edit"], ["Vendors", "Edit terms"]) { tab.click(control) }
  tab.store(:local, "wedding", json.encode(Plan(in_days(0))))
  tab.click("Save")
  expect tab.has_text(css(".toast"), "That wasn't saved. They're no longer in the plan")
  expect tab.count(css("dialog")) == 1
}

test "a switch keeps what another tab has called off unheard, even if that's the same event" {
  (event, low) = each((Event.brunch, "$885.00"), (Event.reception, "$0.00"))
  var elsewhere = small_wedding()
  elsewhere.set_called_off(event, true)
  tab = open_wedding()
  tab.store(:local, "wedding", json.encode(elsewhere), is_heard: false)
  tab.click(switch_for(:brunch))
  expect totals(tab)[0] == low
}
