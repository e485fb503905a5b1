import test_tabs { css, open_tab }
import ./helpers { example_totals, names, selection_summary, totals }

with test_tabs

test "a first visit shows the example's totals" {
  tab = open_tab("/")
  expect totals(tab) == example_totals
  expect tab.is_visible("Could go $1,339.12 over the $36,000 budget.")
}

test "README.md's first example works as it's shown" {
  tab = open_tab("/")
  tab.click("The Mehtas, Reception: Unknown")
  expect totals(tab) == ["$32,547.00", "$37,339.12"]

  tab.click("Select The Mehtas")
  expect selection_summary(tab) == ["Added by The Mehtas", "$308.00", "$1,529.24"]
  expect tab.has_text(css(".selection"), "They tip Valley Coaches from 2 buses to 3.")
  expect tab.texts(css(".effects li")).filter(line => not line.ends_with("$0.00")) == [
    "Fig & Thyme Catering $452.62",
    "Copper Still Bar $99.12",
    "Valley Coaches 1 more bus $977.50",
  ]

  tab.click("Remove from the list")
  expect totals(tab) == ["$32,239.00", "$35,809.88"]
  expect tab.has_text(css(".verdict"), "Within the $36,000 budget")
  tab.click("Undo")
  expect names(tab).has("The Mehtas")
}

test "every tab fits a phone" {
  tab = open_tab("/")
  tab.resize(390, 800)
  for control in ["Select Nani Rao", "Vendors", "Payments", "One more guest"] {
    tab.click(control)
    expect not tab.overflows_horizontally(css("html"))
  }
}

test "the whole grid fits a small laptop, and stays put when it's first clicked" {
  tab = open_tab("/")
  tab.resize(1280, 720)
  expect not tab.overflows_horizontally(css(".data-grid"))
  before = tab.bounding_box(css("h1"))
  tab.click("The Mehtas, Reception: Unknown")
  expect tab.bounding_box(css("h1")) == before
}

test "random use doesn't break the page" {
  set_time_limit(3m)
  open_tab("/").run_random_steps(80)
}
